import ./printer { print }

const every_form = """
  export fn first(a: owned, b: borrowed, n: number) -> object \{
    low = constant -9223372036854775808
    sum = add n, low
    nothing = nil
    pair = new(a, sum)
    retain = load pair.1
    child = get pair.0
    set pair.0, nothing
    answer = call second()
    branch answer, last, middle
  middle:
    jump inner(child, b)
  inner(x: borrowed from pair, y: borrowed):
    is_missing = is_nil x
    retain y
    release y
    jump last
  last:
    return pair
  }

  fn second() -> number \{
    one = constant 1
    return one
  }

  extern fn keep(x: owned, slot: number) -> object

  extern fn weigh(x: borrowed) -> number no_store
  """

test "every form prints as it was written" { expect print(parse(every_form)) == every_form }

test "blocks and functions are numbered in the order of their definitions" {
  entry = parse(every_form).functions[0].blocks[0]
  expect entry.exit is :branch(_, 3, 1)
  expect entry.instructions[7] is :call(_, 1, [])
}

expect parse("// Nothing here.\n").functions.is_empty()

fn complaint(body: Str) -> Text {
  _ = parse("fn f(x: owned) -> object \{\n{body}") catch error {
    return "{error.line}:{error.column} {error.message}"
  }

  "accepted"
}

test complaint {
  "return x }"                       => "accepted"
  "jump away }"                      => "2:6 away isn't defined"
  "y = call g() return y }"          => "2:10 g isn't defined"
  "return x\nentry: return x }"      => "3:1 entry is defined twice"
  "return x }\nfn f"                 => "3:4 f is defined twice"
  "return x }\nf"                    => "3:1 expected fn"
  "return x }\nfn g() -> text"       => "3:11 expected number or object"
  "return x\nb(y: shared)"           => "3:6 expected number, owned or borrowed"
  "retain x }"                       => "2:10 expected an instruction"
  "drop x"                           => "2:1 expected an instruction"
  "y = divide x, x"                  => "2:5 expected an operation"
  "return"                           => "2:7 expected a name"
  "y = constant 9223372036854775808" => "2:14 expected a number that fits in 64 bits"
  "y = get x.4294967296"             => "2:11 expected a field's position, which fits in 32 bits"
}

// Externs.
test complaint {
  "return x }\nextern fn f() -> number"           => "3:11 f is defined twice"
  "return x }\nexport extern fn g() -> number"    => "3:8 expected fn"
  "return x }\nextern fn g() -> number \{"        => "3:25 expected fn"
  "return x }\nextern fn g() -> number no_stores" => "3:25 expected fn"
  "return x }\nextern fn g(x) -> number"          => "3:14 expected `:`"
  "return x }\nfn g() -> number no_store"         => "3:18 expected `\{`"
}

test "neither extern nor no_store is reserved" {
  before = each("", "extern fn extern(no_store: owned) -> number\n\n")
  text = "{before}fn no_store(extern: number) -> number \{\n  return extern\n}"
  expect print(parse(text)) == text
}
