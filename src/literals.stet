// Python's arithmetic on constants, so that `WIDTH // 2` and `400` are known to be the same value.
import ./python { Literal }

// Returns none if Python would fail, or if the answer isn't worked out here.
pub fn fold(operator: Str, operands: [Literal]) -> Literal? {
  match operands {
    [only] => fold_unary(operator, only)
    [left, right] => fold_binary(operator, left, right)
    else => none
  }
}

fn fold_unary(operator: Str, operand: Literal) -> Literal? {
  match (operator, operand) {
    ("not", _) => :truth(not (try truth(operand)))
    ("-", :whole(n)) => :whole(try Int(0).checked_sub(n))
    ("-", :real(bits)) => real(-F64.from_bits(bits))
    ("abs", :whole(n)) => if n < 0 { fold_unary("-", operand) } else { operand }
    ("int", :whole(_)) => operand
    ("int", :real(bits)) => :whole(try F64.from_bits(bits).trunc().to_int())
    ("float", _) => real(try number(operand))
    ("str", :text(_)) => operand
    ("str", :whole(n)) => :text("{n}")
    ("len", :text(text)) => :whole(text.char_count())
    else => none
  }
}

fn fold_binary(operator: Str, left: Literal, right: Literal) -> Literal? {
  if left is :other(_) or right is :other(_) { return none }
  match (operator, left, right) {
    ("==", _, _) => :truth(are_equal(left, right))
    ("!=", _, _) => :truth(not are_equal(left, right))
    ("is", _, :nothing | :truth(_)) => :truth(left == right)
    ("is not", _, :nothing | :truth(_)) => :truth(left != right)
    ("+", :text(a), :text(b)) => :text(a + b)
    ("in", :text(a), :text(b)) => :truth(b.contains(a))
    (_, :whole(a), :whole(b)) if operator != "/" => fold_whole(operator, a, b)
    else => fold_real(operator, try number(left), try number(right))
  }
}

fn fold_whole(operator: Str, a: Int, b: Int) -> Literal? {
  can_divide = b != 0 and a > Int.min_value()
  match operator {
    "+" => :whole(try a.checked_add(b))
    "-" => :whole(try a.checked_sub(b))
    "*" => :whole(try a.checked_mul(b))
    "**" => :whole(try a.checked_pow(b))
    "//" if can_divide => :whole(a.floor_div(b))
    "%" if can_divide => :whole(a.floor_mod(b))
    "min" => :whole(min(a, b))
    "max" => :whole(max(a, b))
    else => compare(operator, a < b, a == b)
  }
}

fn fold_real(operator: Str, a: F64, b: F64) -> Literal? {
  match operator {
    "+" => real(a + b)
    "-" => real(a - b)
    "*" => real(a * b)
    "/" => real(a / b)
    else => compare(operator, a < b, a == b)
  }
}

fn compare(operator: Str, is_less: Bool, is_equal: Bool) -> Literal? {
  match operator {
    "<" => :truth(is_less)
    "<=" => :truth(is_less or is_equal)
    ">" => :truth(not (is_less or is_equal))
    ">=" => :truth(not is_less)
    else => none
  }
}

fn real(x: F64) -> Literal? {
  if x.is_finite() { :real(x.bits()) } else { none }
}

// A whole number that a float can't hold exactly isn't given as one.
fn number(literal: Literal) -> F64? {
  match literal {
    :whole(n) if -(1 << 53) <= n <= 1 << 53 => F64(n)
    :real(bits) => F64.from_bits(bits)
    :truth(is_true) => if is_true { 1.0 } else { 0.0 }
    else => none
  }
}

// As Python's ==, so 0, 0.0 and False are equal.
pub fn are_equal(a: Literal, b: Literal) -> Bool {
  a == b or (number(a) is some(x) and number(b) is some(y) and x == y)
}

pub fn truth(literal: Literal) -> Bool? {
  match literal {
    :nothing => false
    :truth(is_true) => is_true
    :whole(n) => n != 0
    :real(bits) => F64.from_bits(bits) != 0.0
    :text(text) => not text.is_empty()
    :other(_) => none
  }
}

// Returns Python source for the literal.
pub fn spell(literal: Literal) -> Text {
  match literal {
    :nothing => "None"
    :truth(is_true) => if is_true { "True" } else { "False" }
    :whole(n) => "{n}"
    :real(bits) => spell_real(F64.from_bits(bits))
    :text(text) => quote(text)
    :other(spelling) => spelling
  }
}

fn spell_real(x: F64) -> Text {
  if not x.is_finite() {
    return if x < 0.0 { "-1e999" } else { "1e999" }
  }

  digits = "{x}"
  if digits.has('.') or digits.has('e') { digits } else { "{digits}.0" }
}

fn quote(text: Str) -> Text {
  var quoted = "\""
  for char in text.chars {
    if char is '"' | '\\' {
      quoted.add("\\{char}")
    } else if char == '\n' {
      quoted.add("\\n")
    } else if char.is_unsafe_to_print() or char == '\t' {
      quoted.add("\\U{Int(char).hex(8)}")
    } else {
      quoted.push_char(char)
    }
  }

  quoted + "\""
}
