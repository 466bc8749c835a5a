fn terms(fields: Str) -> Terms {
  json.decode<NewLine>("\{\"description\":\"x\",{fields}}").terms()
}

expect terms(`"method":"goods","quantity":2.5,"unit_price":0.3341`).amount == 0.84
expect terms(`"method":"goods","quantity":1,"unit_price":100000000000`).amount == 100_000_000_000

expect terms(`"method":"goods","quantity":2,"unit_price":100000000000`) fails error.Error {
  status: 400,
  ..,
}

expect terms(`"method":"goods","quantity":1000000000,"unit_price":100000000000`) fails error.Error {
  status: 400,
  ..,
}

fn service(starts_on: Str, ends_on: Str) -> Terms {
  terms(
    "\"method\":\"service\",\"amount\":1,\"starts_on\":\"{starts_on}\",\"ends_on\":\"{ends_on}\""
  )
}

expect service("2028-01-01", "2028-12-31").ordered == 366
expect service("2028-01-01", "2028-01-01").ordered == 1
expect service("2028-01-02", "2028-01-01") fails error.Error { status: 400, .. }
