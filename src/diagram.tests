import ./model { Faults }
import ./picture { Link, Picture }
import ./samples { history_of, logs_of }

test "a receipt with no logged send has an arrow that comes down to it from the sender's side" {
  picture =
    Picture.of(History.of(logs_of(["a:", "b: recv m from a; recv m from c"]), :at_most_once))
  expect picture.links() == [("unknown", none, 0), ("unknown", none, 1)]
  expect picture.arrows.all(arrow => arrow.from.y < arrow.to.y)
  expect picture.arrows[0].from.x < picture.lanes[1].x < picture.arrows[1].from.x
}

test "every arrow points down the page, and has its head at its end" (seed: u64, faults: Faults) {
  history = history_of(model.random_trace(seed, 16, faults)) else return
  for arrow in Picture.of(history).arrows {
    expect arrow.from.y < arrow.to.y and arrow.tip == arrow.to
    expect 0.0 < arrow.heading < 180.0 and (arrow.heading < 90.0) == (arrow.from.x < arrow.to.x)
  }
}

test "draws the arrows that were chosen, each in its own style" (seed: u64, faults: Faults) {
  history = history_of(model.random_trace(seed, 16, faults)) else return
  chosen = arrows.all(history)
  var expected = List<Link>()
  for each in chosen {
    expected.push((if each.is_ambiguous { "ambiguous" } else { "sure" }, each.send, each.receipt))
  }

  for (event, stub) in arrows.stubs(history, chosen) {
    expected.push(match stub {
      :lost => ("lost", event, none)
      :to_unknown => ("unknown", event, none)
      :from_unknown => ("unknown", none, event)
    })
  }

  expect Picture.of(history).links() == expected
}

test "a stub heads for the other machine, and stays in its own row" (seed: u64, faults: Faults) {
  history = history_of(model.random_trace(seed, 16, faults)) else return
  picture = Picture.of(history)
  for arrow in picture.arrows {
    (event, loose_end) = match (picture.event_at(arrow.from), picture.event_at(arrow.to)) {
      (some(send), none) => (send, arrow.to)
      (none, some(receipt)) => (receipt, arrow.from)
      else => continue
    }

    at = picture.points[event]
    peer = picture.lanes.first_where(lane => lane.name == history.action(event).peer())
      else panic("every peer has a lane")
    expect (loose_end.x - at.x).sign() == (peer.x - at.x).sign()
    expect (loose_end.y - at.y).abs() < row_height / 2
  }
}

test "just the ambiguous receipts have a question mark" (seed: u64, faults: Faults) {
  history = history_of(model.random_trace(seed, 16, faults)) else return
  picture = Picture.of(history)
  var expected = List<Point>()
  for event, at in picture.points {
    if history.action(event) is :receive(_, _) and history.causes.pairing.is_ambiguous(event) {
      expected.push(at)
    }
  }

  expect picture.question_marks() == expected
}
