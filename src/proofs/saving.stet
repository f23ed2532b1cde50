// Why loading finds the steps that were saved.

part of saving

// The steps from a place in a body on, if the rest of it is entries, a zero and one last varint.
spec fn steps_from(body: [u8], at: Int, base: Int) -> [ExactStep]? {
  opaque
  if at < 0 or at > body.size { return none }
  size = format.whole_size(body[at..])
  plain = try format.varint_at(body, at + size + 1)
  if body.get(at + size) != 0 or plain.end != body.size { return none }
  format.steps_and_plain(body[at..], base, plain.value)
}

// Whether the body has those steps, and has them rising from its first start.
spec fn has_steps(body: [u8], done: [ExactStep], at: Int, base: Int, first_start: Int) -> Bool {
  steps_from(body, at, base) is some(rest)
    and steps_of_body(body) == done + rest
    and is_rising(done + rest)
    and (done + rest).first()?.start == first_start
}

proof fn at_entry(body: [u8], at: Int, base: Int) {
  require 0 <= at <= body.size, steps_from(body, at, base) is not none, body.get(at) != 0
  claim format.parse(body[at..]) is some(parsed)
    and parsed.entry.count > 0
    and steps_from(body, at + parsed.size, base + parsed.entry.rounds()) is some(rest)
    and steps_from(body, at, base) == parsed.entry.steps(base) + rest
}

proof fn at_stretch(body: [u8], at: Int, to: Int, base: Int) {
  require 0 <= at <= to < body.size, steps_from(body, at, base) is not none
  require is_whole(body[at..to]), not format.extends(body[to])
  claim steps_from(body, to, base + rounds_in(body[at..to])) is some(rest)
    and steps_from(body, at, base) == steps_in(body[at..to], base) + rest

  format.join(body[at..to], body[to..], base)
}

proof fn at_end(body: [u8], at: Int, base: Int) {
  require body.get(at) == 0
  claim steps_from(body, at, base)
    == if format.varint_at(body, at + 1) is some(plain) and plain.end == body.size {
      some(plain_steps(base, base + plain.value))
    } else {
      none
    }
}

proof fn body_reads_back(body: [u8], start: Round, codes: [u8], plain: u64) {
  require is_whole(codes), body == leb128.encoding(start) + codes + [0] + leb128.encoding(plain)
  claim format.varint_at(body, 0) is some(first)
    and first.value == start
    and steps_from(body, first.end, start) == format.steps_and_plain(codes, start, plain)

  at = leb128.encoding(start).size
  entries.varint_reads_back(body, [], start, codes + [0] + leb128.encoding(plain))
  format.join(codes, body[at + codes.size..], start)
}

proof fn parts_read_back(body: [u8], inner: [u8], outer: [u8]) {
  require inner.size <= u64.max_value(), body == leb128.encoding(u64(inner.size)) + inner + outer
  claim format.varint_at(body, 0) is some(size)
    and size.value == inner.size
    and size.end + size.value <= body.size
    and body[size.end..size.end + size.value] == inner
    and body[size.end + size.value..] == outer
}

// Whether the stairs end with that step. After `copy_usual` it may start later, as long as it
// starts before it ends, since a plain step comes next.
spec fn ends_with(stairs: Stairs, previous: Step?, is_plain_next: Bool) -> Bool {
  step = previous else return stairs.is_valid() and stairs.steps().size == 0
  stairs.steps().last() is some(last)
    and last.latest == step.latest
    and if is_plain_next {
      stairs.is_intact()
        and last.start <= step.start
        and (last.start == step.start or step.start < step.latest)
    } else {
      stairs.is_valid() and last.start == step.start
    }
}

spec fn is_plain_at(body: [u8], at: Int) -> Bool {
  body.get(at) is some(code) and short.code_plain_steps(code) > 0
}

proof fn plain_comes_first(codes: [u8]) {
  require codes.size > 0, short.code_plain_steps(codes[0]) > 0
  claim if format.parse(codes) is some(parsed) { parsed.entry.plain > 0 }
}
