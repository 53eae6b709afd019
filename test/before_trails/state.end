
1356254068 14393 29 2 5316
