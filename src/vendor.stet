// The vendor's key. All clients share the server's memory, so only the vendor may create one.
import error
import settings { Secret }
import sha256

// It's none if the setting is unset or empty, and then nobody is the vendor.
pub type VendorKey { secret: Secret? }

// Shows that a request had the vendor's key. It gives no access to any client's books.
pub check Vendor {}

pub fn VendorKey.admit(self, sent: [u8]) -> Vendor {
  claim succeeds == (@secret is some(secret) and sent == secret.expose().exact_bytes())

  if @secret is some(secret) and sha256.constant_time_eq(sent, secret.expose().exact_bytes()) {
    return Vendor {}
  }

  fail error.forbidden("only the vendor creates clients", code: "not_vendor")
}
