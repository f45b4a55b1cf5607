// Python source as a small syntax tree. python.py answers the port with Python's ast and symtable
// modules, and rewrites the rest of the language in these few forms. It never runs the source.

// A range of bytes in a file, and the line that it starts on.
pub data Span { start: Size, end: Size, line: Size }

// A float is kept as its bits, so that it can be a key. `other` holds Python's spelling.
pub type Literal = nothing | truth(Bool) | whole(Int) | real(u64) | text(Text) | other(Text)

// A local belongs to the function or class body that is this many levels out.
pub type Scope = module | local(Size)

pub data Name { id: Text, scope: Scope }

// Whether a name isn't the game's, but was made up by the rewriting or by the tracer, as `<12>` and
// `<cache>` are. No name in Python can begin that way.
pub fn is_made_up(name: Str) -> Bool { name.starts_with("<") }

pub type Container = list | tuple | dict | set

// A site is a number that tells one expression from the others in its file.
pub type Expression =
  | literal(Literal)
  | variable(Name)
  | attribute(Expression, Text)
  | item(Site, Expression, Expression)
  | slice(List<Expression>)
  | call(Site, Expression, List<Argument>)
  | operation(Site, Text, List<Expression>)
  | choice(Expression, Expression, Expression)
  | display(Site, Container, List<Expression>)
  | starred(Expression)
  | returned(Expression)  // What a `return` gives, which may be worked out before a `finally`.
  | block(List<Statement>, Expression)
  | definition(Size, List<Expression>)  // A function and its defaults, or a class and its bases.
  | enclosing(Size)                     // The class whose body is this many levels out.
  | imported(Text)

pub type Site = Size

// The label is "" for a positional argument, and "**" for a dictionary that's spread.
pub data Argument { label: Text, value: Expression, keyword: Keyword? }

// `line` is the one that it starts on, and `span` is its value's.
pub data Keyword { line: Size, span: Span, marking: Marking }

// Whether something has a `# persist` comment. One on its last line may be meant for a keyword
// there, and is if that names a field of what its call makes.
pub type Marking = unmarked | marked | unless_taken(Size)

pub data Statement {
  span: Span,
  action: Action,
  binds: List<Text>,  // The names that it assigns, at any depth.
  marking: Marking,   // Only the game's own assignments have one.
}

pub type Action =
  | evaluate(Expression)
  // A call or a generator expression that's a statement of its own. The second is what the
  // generator goes through, which is worked out even if it never runs.
  | drop(Expression, Expression?)
  | assign(List<Expression>, Expression, Span?)  // The span is the value's, if it can be reused.
  | update(Site, Expression, Text, Expression)
  | delete(Expression)
  | branch(List<Arm>, List<Statement>)
  | repeat(Expression, Loop)
  | for_each(Expression, Expression, Loop)
  | attempt(List<Statement>, List<List<Statement>>, List<Statement>)
  | give_back(Expression)
  | leave_loop
  | next_turn
  | throw
  | import_all(Text)
  | restart(List<Statement>)  // The block that's named as the restart.
  | end_restart(Ending)       // Every path out of that block has one, unless it raises an error.

// A jump is a return, a continue or a break, with the number of `while` loops that it leaves. One
// that breaks out of the script's loop quits.
pub type Ending = last_line | jump(Size) | quit

// An `if` or an `elif`.
pub data Arm { test: Expression, body: List<Statement> }

pub data Loop { body: List<Statement>, otherwise: List<Statement> }

pub type Passing = positional | keyword_only | extra_positional | extra_keywords
pub data Parameter { name: Text, passing: Passing, default_span: Span?, persists: Bool }
pub type Role = plain | static_method | class_method | getter | cached_getter | class_body

pub data Function {
  name: Text,  // With the classes and functions around it, as in Game.run.
  span: Span,
  role: Role,
  is_lazy: Bool,  // Calling it only makes a coroutine or a generator.
  parameters: List<Parameter>,
  body: List<Statement>,
  outline: Outline,
}

// What it takes to add lines to a function. The spans are of the statements directly in its body.
pub data Outline {
  first: Span,
  first_code: Span?,  // The first that isn't a docstring.
  last: Span,
  globals: List<Text>,
  locals: List<Text>,
}

// A use of a variable, other than a comprehension's own.
pub data Mention {
  start: Size,
  end: Size,
  id: Text,
  owner: Size?,  // Where the function or class that it belongs to starts, or none for a global.
  is_assigned: Bool,
  is_built_in: Bool,
}

// `start` is where its statement starts.
pub data Assignment { name: Text, start: Size }

// The lines of the script that the crew has named as play and as the restart.
pub data Lines { play: Size? = none, restart: Size? = none }

pub fn Lines.map(self, change: fn(Size) -> Size) -> Lines {
  Lines { play: @play.map(change), restart: @restart.map(change) }
}

// The `while` that's named as play is made a function, which the script calls where the loop was.
pub data NamedLoop { function: Size, own: OwnLoop }

// A `while` that's named, or is around the named block. `binds` leaves out what only that assigns.
pub data OwnLoop { span: Span, test: Expression, binds: List<Text> }

// The block that's named as the restart is given as a function too, whose span has the named line.
// It has the parameters and the variables of its host: the function or the named loop that it's in.
pub data Block {
  function: Size,
  host: Size,
  loops: List<OwnLoop>,     // Those around it, outermost first, if its host is really a function.
  state_names: List<Text>,  // The locals that are state in those. They aren't given as parameters.
}

// A `finally` that's the last code on every way out of its function or of the named block, from a
// `try` that's in no loop. The spans are of its own statements, and `start` is the `try`'s.
pub data Finalizer { start: Size, first: Span, last: Span }

pub data Module {
  body: List<Statement>,
  functions: List<Function>,
  imports: List<Text>,           // Every dotted name that might be a module.
  reassigned: List<Assignment>,  // Those that its functions make to globals and attributes.
  callbacks: List<Text>,         // The names, such as Game.tick, that it passes to others' code.

  // Its globals, less the variables of top-level loops and the imports that no function uses.
  state_names: List<Text>,
  mentions: List<Mention>,   // In order.
  long_strings: List<Span>,  // Those that run over several lines.
  finalizers: List<Finalizer>,
  named_loop: NamedLoop?,
  block: Block?,
}

// The words in some source, which include every name that it uses.
pub fn identifiers(source: Str) -> List<Text> {
  source.bytes.split_where(byte => not is_in_name(byte)).map(word => word.utf8_lossy())
}

fn is_in_name(byte: u8) -> Bool {
  byte.is_letter() or byte.is_digit() or byte == '_' or byte >= 0x80
}

pub data BadSyntax { line: Int, message: Text }

pub port Python {
  // `package` is the dotted name that relative imports start from.
  parse(source: Str, package: Str, lines: Lines) readonly -> Module fails BadSyntax
}
