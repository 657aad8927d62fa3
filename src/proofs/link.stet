// How a link's few states correspond to all that a browser has read of it.

part of link

import /src/address { Address }

pub spec fn Link.describes(self, address: Address) -> Bool {
  @route.describes(address) and (@route.is_settled() or @reference == address.reference)
}

spec fn Route.describes(self, address: Address) -> Bool {
  is_bare = not address.has_scheme and address.segment.size == 0
  (@part == :steered) == address.was_steered and match @part {
    :start => is_bare and address.before.size == 0 and not address.is_parted
    :after_slash => is_bare and address.before == "/" and not address.is_parted
    :after_parted_slash => is_bare and address.before == "/" and address.is_parted
    :harmless => if address.has_scheme or address.before.size == 0 {
      not is_bare and not address.is_parted and not address.segment.has('/')
    } else {
      not (address.before + address.segment).is_prefix_of("/")
    }
    :steered => true
  }
}

proof fn a_settled_route_ignores_bytes(route: Route, address: Address, bytes: [u8], at: Int) {
  require route.is_settled(), 0 <= at <= bytes.size, route.describes(address.after(bytes[..at]))
  claim route.describes(address.after(bytes))

  if at < bytes.size {
    a_settled_route_ignores_bytes(route, address, bytes[..bytes.size - 1], at)
  }
}
