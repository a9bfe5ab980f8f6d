import ./model { Faults }
import ./picture { Picture }
import ./samples { history_of }

test "each event's label and verdict are written in its own row" (seed: u64, faults: Faults) {
  history = history_of(model.random_trace(seed, 16, faults)) else return
  picture = Picture.of(history)
  for event in history.causes.order.events {
    texts = picture.texts_beside(event)
    expect texts[0] == history.logs.label(event)

    verdict = texts[texts.size - 1].cut('[').1?.cut(']').0
    expect verdict == wording.line(history, event).verdict?.text
  }
}
