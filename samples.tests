// Events and ways for the tests to share.
import ./digests { Event, MinSize, Span, Way }

pub fn minute(n: Int) -> Moment { Moment.epoch() + 1m * n }

pub fn edited(id: Str, at: Int, actor: Str, file: Str) -> Event {
  Event { id, at: minute(at), traits: Map.of_pairs([("actor", actor), ("file", file)]) }
}

pub fn by_actor(span: Span, min_size: MinSize) -> Way {
  Way { name: "by actor", shared: ["actor"], span, min_size }
}

pub fn by_file(span: Span, min_size: MinSize) -> Way {
  Way { name: "by file", shared: ["file"], span, min_size }
}
