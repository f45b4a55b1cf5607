import ./python { Python }

test fold {
  "//", [:whole(-7), :whole(2)]           => :whole(-4)
  "%", [:whole(-7), :whole(2)]            => :whole(1)
  "//", [:whole(1), :whole(0)]            => none
  "/", [:whole(1), :whole(0)]             => none
  "/", [:whole(1), :whole(2)]             => :real(0x3fe0_0000_0000_0000)
  "*", [:whole(1 << 40), :whole(1 << 40)] => none
  "==", [:whole(0), :real(0)]             => :truth(true)
  "is", [:whole(0), :truth(false)]        => :truth(false)
  "<=", [:whole(2), :whole(2)]            => :truth(true)
  "+", [:text("a"), :whole(1)]            => none
  "not", [:text("")]                      => :truth(true)
}

test "no operands make folding panic" (left: Literal, right: Literal) {
  for operator in "+ - * / // % ** < == is in abs int float len not min".words() {
    _ = fold(operator, [left])
    expect fold(operator, [left, right]) is not some(:other(_))
  }
}

test "Python reads a spelled literal back" (text: Text, x: F64) {
  var literals: List<Literal> = [:text(text), :text("a\"\\\n\r\t\u{0}é"), :nothing, :truth(true)]
  if not x.is_nan() { literals.push(:real(x.abs().bits())) }
  for literal in literals {
    expect Python.parse(spell(literal), "", python.Lines {}).body[0].action
      == :evaluate(:literal(literal))
  }
}
