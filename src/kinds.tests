const web1 = `bytes{host="web1"}`
const web2 = `bytes{host="web2"}`

fn counters_among(names: [Text], kinds: Kinds) -> List<Text> {
  names.filter(name => kinds.of(name) is :counter)
}

test "a name covers its series with any labels, and no other" {
  names: List<Text> = ["bytes", web1, "bytes_in", "byte", `hits{of="bytes"}`]
  expect counters_among(names, Kinds { counters: ["bytes"] }) == ["bytes", web1]
  expect counters_among(names, Kinds { counters: [web1] }) == [web1]
  expect Kinds { gauges: ["hits_total"] }.of(`hits_total{code="200"}`) == :gauge
}

test "a name with labels wins over one without" {
  expect counters_among([web1, web2], Kinds { counters: ["bytes"], gauges: [web2] }) == [web1]
  expect counters_among([web1, web2], Kinds { counters: [web2], gauges: ["bytes"] }) == [web2]
}

test "a name that has braces of its own can be given" {
  expect Kinds { counters: [`/users/{id}`] }.of(`/users/{id}{host="web1"}`) == :counter
}

test "a name that covers nothing is found" {
  expect Kinds { counters: ["bytes"], gauges: [web2] }.unused([web1, web2]) is none
  expect Kinds { counters: ["bytes"], gauges: [web2] }.unused([web1]) == web2
  expect Kinds { counters: ["byte"] }.unused([web1]) == "byte"
}
