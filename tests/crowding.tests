// Makes random functions that hold many references across many branches, so that they come near
// the limit on added code, or pass it. Those of generator.tests are far too small to.
import random { Rng }
import refcount { Module, parse }
import ./exits { take_function }
import ./mutation { mutated }
import ./toolbox { is_accepted }

pub fn crowded_module(edit rng: Rng) -> Module {
  var writer = Writer { rng: random.new(rng.next()) }
  var module = parse("""
    export fn f(b: borrowed, root: owned, k: number) -> number \{ z = nil  {writer.body()} }
    fn look(x: owned) -> number \{ n = load x.0  release x  return n }
    {take_function}
    """)

  for _ in 0..rng.below(10) {
    changed = mutated(module, edit rng)
    if is_accepted(changed) { module = changed }
  }

  module
}

// Ways to get a reference to X. Here and below, # stands for a fresh number.
const sources: List<Text> = [
  "X = new(k, z, z)",
  "X = get b.1  retain X",
  "X = get root.1  retain X",
  "retain b  jump p#(b)  p#(X: owned):",
  "t# = get root.2  retain t#  jump p#(t#)  p#(X: owned):",
]

// Work that leaves X's count as it was.
const jobs: List<Text> = [
  "retain X  t# = call take(X)",
  "retain X  t# = new(k, X, z)  release t#",
  "retain X  t# = call look(X)",
  "retain X  t# = load X.0  release X",
  "retain X  release X",
  "",
]

type Writer { rng: Rng, text: Text = "", line_count: Size = 0 }

// Each step does some work, and may then leave. On the way out, it gives up some references in a
// block of its own, and the rest in the last of a ladder of shared blocks.
fn Writer.body(edit self) -> Text {
  objects = List.filled_by(1 + @rng.below(1 + @rng.below(80)), i => "x{i}")
  var shared = @acquire(objects)
  own = shared.split_off([0, @rng.below(shared.size), shared.size][@rng.below(3)])

  steps = objects.size + @rng.below(20)
  (usual_job, variety) = (@rng.below(jobs.size) * @rng.below(2), F64(@rng.below(3)) / 10.0)
  (is_nested, release_chance) = (@rng.chance(0.5), F64(@rng.below(3)) / 20.0)
  for step in 0..steps {
    @add("jump step{step}  step{step}:")
    if objects.get(step) is some(object) { @add(jobs[usual_job], object) }
    if @rng.chance(variety) { @add_any_job(objects) }
    if @rng.chance(variety / 10.0) { @add("set b.2, z") }
    if @rng.chance(variety / 5.0) {
      @add("branch k, step{max(step - @rng.below(3), 0)}, p#  p#:")
    }

    rung = "rung{if is_nested { step } else { 0 }}"
    side = if own.is_empty() and @rng.chance(0.8) { copy rung } else { "exit{step}" }
    sides = if @rng.chance(0.5) { "{side}, next{step}" } else { "next{step}, {side}" }
    @add("branch k, {sides}")
    if side != rung {
      @add("{side}:")
      @give_up(own, release_chance)
      @add("jump {rung}")
    }

    @add("next{step}:")
  }

  @give_up(own, 1.0)
  for step in reverse 0..(if is_nested { steps } else { 1 }) {
    @add("jump rung{step}  rung{step}:")
    if @rng.chance(variety) { @add_any_job(shared) }
  }

  @give_up(shared, 1.0 - variety)
  "{@text} return k"
}

// Returns a name for each reference that's then held.
fn Writer.acquire(edit self, objects: [Text]) -> List<Text> {
  var held: List<Text> = ["root"]
  most_spares = @rng.below(2) * 60 / objects.size
  is_mixed = @rng.chance(0.6)
  for object in objects {
    @add(sources[if is_mixed { @rng.below(sources.size) } else { 0 }], object)
    spares = @rng.below(most_spares + 1)
    @add("retain X  ".repeat(spares), object)
    held.grow_by(1 + spares, object)
  }

  @rng.shuffle(edit held)
  held
}

// Releases some of the references, and puts the others in one new object.
fn Writer.give_up(edit self, references: [Text], release_chance: F64) {
  var fields = "k, z, z", after = ""
  for index, reference in references {
    if index > 0 and not @rng.chance(release_chance) {
      fields.add(", {reference}")
    } else if @rng.chance(0.5) {
      @add("release {reference}")
    } else {
      after.add("  release {reference}")
    }
  }

  @add("t# = new({fields})  release t#{after}")
}

fn Writer.add_any_job(edit self, objects: [Text]) {
  object = @rng.choice(objects) else return
  @add(jobs[@rng.below(jobs.size)], object)
}

fn Writer.add(edit self, line: Str, object: Str = "") {
  @text.add("{line.replace("X", object).replace("#", "{@line_count}")}\n")
  @line_count += 1
}
