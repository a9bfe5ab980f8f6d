import ./samples { logs_of }

fn pools_of(texts: [Str], delivery: Delivery) -> List<Pool>? {
  of(logs_of(texts).trace(), delivery)
}

fn pool(sends: [Size], receipts: [Size], sharing: Sharing) -> Pool {
  Pool { sends, receipts, sharing }
}

const twice = "a: send m to b; send m to b"

test "retries share a pool, and other names and routes don't" {
  texts = ["a: send m to b; send n to b; send m to c; send m to b", "b: recv m from a"]
  expect pools_of(texts, :at_most_once)
    == [pool([0, 3], [4], :exclusive), pool([1], [], :exclusive), pool([2], [], :exclusive)]
}

test "a receipt that names its attempt takes that send, unless attempts can repeat" {
  texts = [twice, "b: recv m from a; recv m from a attempt=1"]
  expect pools_of(texts, :at_most_once) == [pool([0], [3], :exclusive), pool([1], [2], :exclusive)]
  expect pools_of(texts, :repeatable) == [pool([0], [3], :common), pool([0, 1], [2], :common)]
}

test "too many receipts need repeated delivery" {
  receipts: Str = each(
    "b: recv m from a; recv m from a; recv m from a",
    "b: recv m from a attempt=2; recv m from a attempt=2",
    "b: recv m from a attempt=7; recv m from a attempt=7",
  )

  expect pools_of([twice, receipts], :at_most_once) is none
  expect pools_of([twice, receipts], :repeatable) is not none
}

test "a pool is open if the logs show that a send is missing" {
  expect pools_of(["b: recv m from a"], :at_most_once) == [pool([], [0], :open(none))]
  expect pools_of(["a: send m to b attempt=2", "b: recv m from a"], :at_most_once)
    == [pool([0], [1], :open(none))]
  expect pools_of([twice, "b: recv m from a attempt=3; recv m from a"], :at_most_once)
    == [pool([], [2], :open(1)), pool([0, 1], [3], :open(0))]
}

test "the second receipt follows the second send only if they can't share the first" {
  expect pool([4, 5], [8, 9], :exclusive).cause(1) == 5
  expect pool([4, 5], [8, 9], :common).cause(1) == 4
  expect pool([4, 5], [8, 9], :open(none)).cause(1) is none
}
