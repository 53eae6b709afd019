// The vendor's key. All clients share the server's memory, so only the vendor may create one.
import error
import settings { Secret }
import sha256
import server/http { Request }

const min_key_bytes = 16

// It's none if the setting is unset or empty, and then nobody is the vendor.
pub type VendorKey { secret: Secret? }

// Shows that a request had the vendor's key. It gives no access to any client's books.
pub check Vendor {}

pub fn VendorKey.from_settings() -> VendorKey {
  secret = settings.secret("VENDOR_KEY")
  if secret is some(given) and given.expose().exact_bytes().size < min_key_bytes {
    fail settings.invalid("VENDOR_KEY", "must be at least {min_key_bytes} bytes")
  }

  VendorKey { secret }
}

pub fn admit(request: Request) -> Vendor {
  // A header that's sent twice is as wrong as any other.
  sent = request.header_bytes("vendor-key") catch error.Error { status: 400, .. } { none }
  settings.Given<VendorKey>.get().admit(sent)
}

fn VendorKey.admit(self, sent: List<u8>?) -> Vendor {
  claim succeeds == (@secret is some(secret) and sent == some(secret.expose().exact_bytes()))

  if @secret is some(secret)
      and sent is some(bytes)
      and sha256.constant_time_eq(bytes, secret.expose().exact_bytes()) {
    return Vendor {}
  }

  fail error.forbidden("only the vendor creates clients", code: "not_vendor")
}
