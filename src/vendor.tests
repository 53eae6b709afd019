// For the tests that make a client without a server.
pub fn the_vendor() -> Vendor {
  key = VendorKey { secret: Secret.of("a-long-vendor-secret-0001") }
  key.admit(copy "a-long-vendor-secret-0001".bytes) catch _ { panic("that's the key") }
}
