// Which of the game's functions a call may run, and which may run at any time. The tracer doesn't
// know when a library calls something, so this goes by names, and takes any doubt as a yes.
import ./game { Game }
import ./memory { Code }
import ./python { Argument, Expression, Function, Name, Statement }

// How code names a function. The names in a class's body are fields.
pub type Handle = global(Text) | local(Text) | field(Text)

pub data Callees {
  named: Map<Handle, List<Code>> = Map(),
  loose: Set<Code> = Set(),        // These may run at any time.
  loose_reads: Set<Text> = Set(),  // The variables of generator expressions that are kept.
  rebound: Set<Handle> = Set(),    // These are assigned something other than a definition.
  sees_script: Bool,               // Some code may read the script's globals as attributes.
  is_reflective: Bool = false,     // Some code may read any of them by a name that it works out.
}

// What's done with a value. A generator that's consumed has run by the end of its statement.
type Use = called | consumed | inspected | kept

type Scan {
  game: read Game,
  found: Callees,
  code: Code? = none,
  source: Size = 0,
  is_deferred: Bool = false,  // In a generator expression that's kept.
  called: Set<Handle> = Set(),
  kept: Set<Handle> = Set(),
  keeps_any_field: Bool = false,
}

const constructors: List<Text> = ["__new__", "__init__", "__post_init__"]

pub fn find(game: Game) -> Callees {
  script = game.sources[0].name
  sees_script =
    game.sources.any(each => each.syntax.imports.any(name => name == script or name == "__main__"))
  var scan = Scan { game, found: Callees { sees_script } }
  for source, file in game.sources {
    scan.source = source
    scan.code = none
    scan.statements(file.syntax.body)
    for index, function in file.syntax.functions {
      scan.code = Code { source, index }
      scan.statements(function.body)
    }
  }

  scan.finish()
}

pub fn function_of(game: Game, code: Code) -> read Function {
  game.sources[code.source].syntax.functions[code.index]
}

pub fn handle_of(expression: Expression, is_in_class: Bool) -> Handle? {
  match expression {
    :variable(name) if name.scope is :module => :global(name.id)
    :variable(name) if is_in_class => :field(name.id.cut_last('>').1 else name.id)
    :variable(name) => :local(name.id)
    :attribute(_, name) => :field(name)
    else => none
  }
}

// The name in `globals()["name"]`.
pub fn spelled_global(expression: Expression) -> Name? {
  :item(_, :call(_, :variable(callee), _), :literal(:text(id))) = expression else return none
  if callee == Name { id: "globals", scope: :module } { Name { id, scope: :module } } else { none }
}

fn Scan.finish(edit self) -> Callees {
  // A class stands for every constructor, since its bases and its subclasses may have their own.
  makers = constructors.flat_map(name => copy @found.named.get(:field(name)) else [])
  for _, edit codes in @found.named {
    if codes.any(code => function_of(@game, code).role is :class_body) {
      codes.retain(code => function_of(@game, code).role is not :class_body)
      codes.extend(makers)
    }
  }

  for handle, codes in copy @found.named {
    for code in codes {
      if @is_loose(handle, function_of(@game, code)) { @found.loose.add(code) }
    }
  }

  for handle in [Handle.local("cls"), :global("type"), :field("__class__")] {
    @found.named.get_or_insert(handle, []).extend(makers)
  }

  @found
}

fn Scan.is_loose(self, handle: Handle, function: Function) -> Bool {
  if function.is_lazy { return true }
  if function.role is :getter | :cached_getter { return false }
  :field(name) = handle else return @kept.has(handle)

  // Python calls the special methods, and only a library can call one that the game never does.
  is_special = name.starts_with("__") and name.ends_with("__")
  is_for_others = if is_special {
    not constructors.has(name)
  } else {
    function.name.ends_with(".{name}") and not @called.has(handle)
  }

  is_for_others or @kept.has(handle) or @keeps_any_field
}

fn Scan.handle(self, expression: Expression) -> Handle? {
  handle_of(expression, @code is some(code) and function_of(@game, code).role is :class_body)
}

fn Scan.statements(edit self, statements: [Statement]) {
  for statement in statements {
    match statement.action {
      :evaluate(value) | :drop(value, _) | :delete(value) => @expression(value, :inspected)
      :give_back(value) => @expression(value, :kept)
      :assign(targets, value, _) => @assignment(targets, value)
      :update(_, target, _, value) => {
        @expression(target, :inspected)
        @expression(value, :consumed)
      }
      :branch(arms, otherwise) => {
        for arm in arms {
          @expression(arm.test, :inspected)
          @statements(arm.body)
        }

        @statements(otherwise)
      }
      :repeat(source, the_loop) | :for_each(_, source, the_loop) => {
        @expression(source, :consumed)
        @statements(the_loop.body)
        @statements(the_loop.otherwise)
      }
      :attempt(body, handlers, otherwise) => {
        @statements(body)
        for handler in handlers { @statements(handler) }
        @statements(otherwise)
      }
      :restart(body) => @statements(body)
      :leave_loop | :next_turn | :throw | :import_all(_) | :end_restart(_) => {}
    }
  }
}

fn Scan.assignment(edit self, targets: [Expression], value: Expression) {
  if targets is [target] and target is :variable(name) and @handle(target) is some(handle) {
    if value is :attribute(:imported(_), imported)
        and imported == name.id
        and handle is :global(_) {
      return
    }

    if @defined_by(value) is some(index) {
      var handles: List<Handle> = [handle]
      if handle is :global(_) and (@source > 0 or @found.sees_script) {
        handles.push(:field(name.id))
      }

      for each in handles {
        @found.named.get_or_insert(each, []).push(Code { source: @source, index })
      }

      // A decorator may keep a class as well as a function.
      if value is :operation(_, _, [decorator, _]) and not @is_dataclass(decorator) {
        @kept.add(handle)
      }

      return @expression(value, :inspected)
    }
  }

  for target in targets {
    if @handle(target) is some(handle) { @found.rebound.add(handle) }
    if spelled_global(target) is none { @expression(target, :inspected) }
  }

  @expression(value, if targets is [:display(_, _, _)] { :consumed } else { :kept })
}

fn Scan.is_dataclass(self, decorator: Expression) -> Bool {
  if decorator is :call(_, callee, _) { return @is_dataclass(callee) }
  @handle(decorator) is some(:global("dataclass") | :field("dataclass"))
}

fn Scan.defined_by(self, value: Expression) -> Size? {
  if value is :definition(index, _) { return index }
  :operation(_, "decorate", [_, decorated]) = value else return none
  @defined_by(decorated)
}

fn Scan.expressions(edit self, expressions: [Expression], use: Use) {
  for each in expressions { @expression(each, use) }
}

fn Scan.expression(edit self, expression: Expression, use: Use) {
  if spelled_global(expression) is some(name) { return @expression(:variable(name), use) }
  if @handle(expression) is some(handle) {
    if use is :called or handle is :field(_) { @called.add(handle) }
    if use is :kept | :consumed or @is_deferred { @kept.add(handle) }
    if handle == :global("globals") { @found.is_reflective = true }
    if handle is :global("locals" | "vars") and @code is none { @found.is_reflective = true }
    if handle == :field("modules") { @found.sees_script = true }
    if @is_deferred and handle is :global(id) | :local(id) { @found.loose_reads.add(id) }
  }

  match expression {
    :attribute(owner, _) => @expression(owner, :inspected)
    :item(_, owner, index) => {
      @expression(owner, :inspected)
      @expression(index, :kept)
    }
    :slice(parts) | :operation(_, _, parts) | :display(_, _, parts) => @expressions(parts, :kept)
    :starred(inner) => @expression(inner, :consumed)
    :returned(inner) => @expression(inner, :kept)
    :choice(test, if_true, if_false) => {
      @expression(test, :inspected)
      @expression(if_true, :kept)
      @expression(if_false, :kept)
    }
    :call(_, callee, arguments) => @call(callee, arguments, use)
    :block(statements, result) => {
      is_generator =
        statements.first()?.action is some(:assign(_, :operation(_, "generator", _), _))
      was_deferred = @is_deferred
      if is_generator and use is not :consumed { @is_deferred = true }
      @statements(statements)
      @is_deferred = was_deferred
      @expression(result, :kept)
    }
    :definition(index, operands) => {
      code = Code { source: @source, index }
      is_class = function_of(@game, code).role is :class_body
      if not is_class and (use is :kept | :consumed or @is_deferred) { @found.loose.add(code) }
      @expressions(operands, if is_class { :inspected } else { :kept })
    }
    :literal(_) | :variable(_) | :enclosing(_) | :imported(_) => {}
  }
}

fn Scan.call(edit self, callee: Expression, arguments: [Argument], use: Use) {
  @expression(callee, :called)
  name = if @handle(callee) is some(:global(last) | :field(last)) { copy last } else { "" }
  if name is "getattr" | "methodcaller" | "attrgetter" {
    if name == "getattr" and arguments.get(1)?.value is some(:literal(:text(field))) {
      @kept.add(:field(field))
    } else {
      @keeps_any_field = true
      if @found.sees_script { @found.is_reflective = true }
    }
  }

  for at, argument in arguments {
    @expression(argument.value, argument_use(name, at, argument.label, use))
  }
}

// What one of Python's own functions or methods does with an argument, given its result's use.
fn argument_use(callee: Str, at: Size, label: Str, use: Use) -> Use {
  match (callee, label) {
    ("min" | "max" | "sorted" | "sort", "key") => :called
    ("isinstance" | "super", "") => :inspected
    ("map" | "filter", "") if use is :consumed => if at == 0 { :called } else { :consumed }
    ("enumerate" | "zip", "") if use is :consumed => :consumed
    ("min" | "max" | "sorted" | "any" | "all" | "sum" | "next", "") => :consumed
    ("list" | "tuple" | "set" | "dict" | "join" | "extend", "") => :consumed
    else => :kept
  }
}
