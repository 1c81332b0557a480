// What one process may touch. Anything that isn't granted is denied.

// Registers and memory hold signed 64-bit words, and an address counts words.
pub type Word = Int

pub const page_size = 64
pub const page_count = 32
pub const endpoint_count = 16

pub type Page = Int where 0 <= it < page_count
pub type Endpoint = Int where 0 <= it < endpoint_count

pub type Access = denied | read_only | read_write

// A client calls and sends. The endpoint's one server receives.
pub type Role = stranger | client | server

pub data Grants {
  pages: [Access; page_count] = [Access.denied; page_count],
  endpoints: [Role; endpoint_count] = [Role.stranger; endpoint_count],
}

pub fn Grants.new(
  reads: [Page] = [],
  writes: [Page] = [],
  calls: [Endpoint] = [],
  serves: [Endpoint] = [],
) -> Grants {
  // Nothing is granted unless it's listed.
  claim every page in 0..page_count {
    (result.pages[page] is :read_write) == writes.has(page)
      and (result.pages[page] is :denied) == not (reads.has(page) or writes.has(page))
  }

  claim every endpoint in 0..endpoint_count {
    (result.endpoints[endpoint] is :server) == serves.has(endpoint)
      and (result.endpoints[endpoint] is :stranger)
        == not (calls.has(endpoint) or serves.has(endpoint))
  }

  var grants = Grants {}
  for page in reads { grants.pages[page] = :read_only }
  for page in writes { grants.pages[page] = :read_write }
  for endpoint in calls { grants.endpoints[endpoint] = :client }
  for endpoint in serves { grants.endpoints[endpoint] = :server }
  grants
}
