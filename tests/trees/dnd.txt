Module(Expr(Constant), Import(alias), Assign(Name(Store), List(Constant, Constant, Load)),
FunctionDef(arguments(arg, arg), Assign(Name(Store), Call(Name(Load), Name(Load), Name(Load))),
If(Compare(Attribute(Name(Load), Load), IsNot, Constant), Return(Name(Load)), Return(Constant))),
ClassDef(Assign(Name(Store), Constant), FunctionDef(arguments(arg, arg, arg),
If(Compare(Attribute(Name(Load), Load), Gt, Constant), Return), Assign(Name(Store),
Call(Attribute(Attribute(Name(Load), Load), Load))), Try(Expr(Attribute(Name(Load), Load)), Return,
ExceptHandler(Name(Load), Assign(Attribute(Name(Load), Store), Name(Load)),
Assign(Attribute(Name(Load), Store), Name(Load)))), Assign(Attribute(Name(Load), Store),
Name(Load)), Assign(Attribute(Name(Load), Store), Constant), Assign(Attribute(Name(Load), Store),
Name(Store), Attribute(Name(Load), Load)), Assign(Attribute(Name(Load), Store), Name(Store),
Attribute(Name(Load), Load)), Assign(Attribute(Name(Load), Store), BinOp(Constant, Mod,
Tuple(Name(Load), Name(Load), Load))), Assign(Attribute(Name(Load), Store), BoolOp(Or,
Subscript(Name(Load), Constant, Load), Constant)), Expr(Call(Attribute(Name(Load), Load),
Attribute(Name(Load), Load), Attribute(Name(Load), Load))), Expr(Call(Attribute(Name(Load), Load),
Constant, Attribute(Name(Load), Load))), Assign(Subscript(Name(Load), Constant, Store), Constant)),
FunctionDef(arguments(arg), Assign(Name(Store), Attribute(Name(Load), Load)),
Assign(Attribute(Name(Load), Store), Constant), If(Compare(Name(Load), IsNot, Constant),
Try(Delete(Attribute(Name(Load), Del)), ExceptHandler(Name(Load), Pass)))),
FunctionDef(arguments(arg, arg), Assign(Tuple(Name(Store), Name(Store), Store),
Tuple(Attribute(Name(Load), Load), Attribute(Name(Load), Load), Load)), Assign(Name(Store),
Call(Attribute(Attribute(Name(Load), Load), Load), Name(Load), Name(Load))), Assign(Name(Store),
Attribute(Name(Load), Load)), Assign(Name(Store), Constant), While(Compare(Name(Load), IsNot,
Constant), Try(Assign(Name(Store), Attribute(Name(Load), Load)), ExceptHandler(Name(Load), Pass),
Assign(Name(Store), Call(Name(Load), Name(Load), Name(Load))), If(Compare(Name(Load), IsNot,
Constant), Break)), Assign(Name(Store), Attribute(Name(Load), Load))), Assign(Name(Store),
Attribute(Name(Load), Load)), If(Compare(Name(Load), Is, Name(Load)), If(Compare(Name(Load), IsNot,
Constant), Expr(Call(Attribute(Name(Load), Load), Name(Load), Name(Load)))), If(Compare(Name(Load),
IsNot, Constant), Assign(Attribute(Name(Load), Store), Constant), Expr(Call(Attribute(Name(Load),
Load), Name(Load), Name(Load)))), If(Compare(Name(Load), IsNot, Constant),
Expr(Call(Attribute(Name(Load), Load), Name(Load), Name(Load))), Assign(Attribute(Name(Load),
Store), Name(Load))))), FunctionDef(arguments(arg, arg), Expr(Call(Attribute(Name(Load), Load),
Name(Load), Constant))), FunctionDef(arguments(arg, arg, Constant), Expr(Call(Attribute(Name(Load),
Load), Name(Load), Constant))), FunctionDef(arguments(arg, arg, arg, Constant), Assign(Name(Store),
Attribute(Name(Load), Load)), Assign(Name(Store), Attribute(Name(Load), Load)), Assign(Name(Store),
Attribute(Name(Load), Load)), Assign(Name(Store), Attribute(Name(Load), Load)),
Try(Delete(Attribute(Name(Load), Del)), Expr(Call(Attribute(Attribute(Name(Load), Load), Load),
Attribute(Name(Load), Load))), Expr(Call(Attribute(Attribute(Name(Load), Load), Load), Constant)),
Assign(Subscript(Name(Load), Constant, Store), Attribute(Name(Load), Load)),
Assign(Attribute(Name(Load), Store), Attribute(Name(Load), Store), Attribute(Name(Load), Store),
Attribute(Name(Load), Store), Constant), If(Compare(Name(Load), IsNot, Constant), If(Name(Load),
Expr(Call(Attribute(Name(Load), Load), Name(Load), Name(Load))), Expr(Call(Attribute(Name(Load),
Load), Name(Load), Name(Load))))), Expr(Call(Attribute(Name(Load), Load), Name(Load),
Name(Load)))))), ClassDef(FunctionDef(arguments(arg, arg), Assign(Attribute(Name(Load), Store),
Name(Load)), Assign(Attribute(Name(Load), Store), Attribute(Name(Load), Store),
Attribute(Name(Load), Store), Constant)), FunctionDef(arguments(arg, arg, arg, arg, Constant,
Constant), If(Compare(Name(Load), Is, Attribute(Name(Load), Load)),
Expr(Call(Attribute(Attribute(Name(Load), Load), Load), Attribute(Name(Load), Load), Name(Load),
Name(Load))), Return), If(Compare(Attribute(Name(Load), Load), IsNot, Constant),
Expr(Call(Attribute(Name(Load), Load)))), If(Compare(Name(Load), Is, Constant), Return),
Assign(Name(Store), Call(Attribute(Name(Load), Load), Name(Load), keyword(Attribute(Name(Load),
Load)), keyword(Constant), keyword(Constant))), Assign(Name(Store), Call(Attribute(Name(Load),
Load), Name(Load), Name(Load), keyword(Name(Load)), keyword(Constant))),
Assign(Attribute(Name(Load), Store), Name(Load)), Assign(Attribute(Name(Load), Store), Name(Load)),
Assign(Attribute(Name(Load), Store), Name(Load)), Expr(Call(Attribute(Name(Load), Load), Constant,
Attribute(Name(Load), Load)))), FunctionDef(arguments(arg), Assign(Name(Store),
Attribute(Name(Load), Load)), If(Compare(Name(Load), Is, Constant), Return), Assign(Name(Store),
Attribute(Name(Load), Load)), Assign(Name(Store), Attribute(Name(Load), Load)),
Assign(Attribute(Name(Load), Store), Attribute(Name(Load), Store), Attribute(Name(Load), Store),
Constant), Expr(Call(Attribute(Name(Load), Load), Name(Load))), Expr(Call(Attribute(Name(Load),
Load)))), FunctionDef(arguments(arg, arg), If(Call(Name(Load), Name(Load), Name(Load)),
Assign(Attribute(Name(Load), Store), Attribute(Name(Load), Load)), Assign(Attribute(Name(Load),
Store), Attribute(Name(Load), Load)), Assign(Tuple(Attribute(Name(Load), Store),
Attribute(Name(Load), Store), Store), Call(Attribute(Attribute(Name(Load), Load), Load),
Attribute(Name(Load), Load))))), FunctionDef(arguments(arg, arg), Assign(Tuple(Name(Store),
Name(Store), Store), Call(Attribute(Name(Load), Load), Attribute(Name(Load), Load), Name(Load))),
Expr(Call(Attribute(Attribute(Name(Load), Load), Load), Attribute(Name(Load), Load), Name(Load),
Name(Load)))), FunctionDef(arguments(arg), Expr(Call(Attribute(Attribute(Name(Load), Load), Load),
Attribute(Name(Load), Load), Attribute(Name(Load), Load), Attribute(Name(Load), Load)))),
FunctionDef(arguments(arg, arg, arg), Assign(Name(Store), Call(Attribute(Name(Load), Load))),
Assign(Name(Store), Call(Attribute(Name(Load), Load))), Assign(Name(Store),
BinOp(Attribute(Name(Load), Load), Sub, Name(Load))), Assign(Name(Store),
BinOp(Attribute(Name(Load), Load), Sub, Name(Load))), Return(Tuple(BinOp(Name(Load), Sub,
Attribute(Name(Load), Load)), BinOp(Name(Load), Sub, Attribute(Name(Load), Load)), Load))),
FunctionDef(arguments(arg, arg, arg), Pass)), ClassDef(FunctionDef(arguments(arg, arg),
Assign(Attribute(Name(Load), Store), Call(Attribute(Name(Load), Load), Name(Load))),
Assign(Attribute(Name(Load), Store), Call(Attribute(Name(Load), Load), Attribute(Name(Load), Load),
keyword(Constant), keyword(Constant))), Expr(Call(Attribute(Attribute(Name(Load), Load), Load),
keyword(Constant), keyword(Constant))), Assign(Attribute(Attribute(Name(Load), Load), Store),
Attribute(Name(Load), Load))), FunctionDef(arguments(arg, arg, arg), Return(Name(Load))),
FunctionDef(arguments(arg, arg, arg), Expr(Call(Attribute(Attribute(Name(Load), Load), Load))),
Assign(Tuple(Name(Store), Name(Store), Store), Call(Attribute(Name(Load), Load),
Attribute(Name(Load), Load), Name(Load))), Assign(Tuple(Name(Store), Name(Store), Name(Store),
Name(Store), Store), Call(Attribute(Attribute(Name(Load), Load), Load), Attribute(Name(Load),
Load))), Assign(Tuple(Name(Store), Name(Store), Store), Tuple(BinOp(Name(Load), Sub, Name(Load)),
BinOp(Name(Load), Sub, Name(Load)), Load)), Assign(Attribute(Name(Load), Store),
Call(Attribute(Attribute(Name(Load), Load), Load), Name(Load), Name(Load), BinOp(Name(Load), Add,
Name(Load)), BinOp(Name(Load), Add, Name(Load)))), Expr(Call(Attribute(Name(Load), Load),
Name(Load), Name(Load)))), FunctionDef(arguments(arg, arg, arg), Assign(Tuple(Name(Store),
Name(Store), Store), Call(Attribute(Name(Load), Load), Attribute(Name(Load), Load), Name(Load))),
Assign(Tuple(Name(Store), Name(Store), Name(Store), Name(Store), Store),
Call(Attribute(Attribute(Name(Load), Load), Load), Attribute(Name(Load), Load))),
Expr(Call(Attribute(Attribute(Name(Load), Load), Load), Attribute(Name(Load), Load),
BinOp(Name(Load), Sub, Name(Load)), BinOp(Name(Load), Sub, Name(Load))))),
FunctionDef(arguments(arg, arg, arg), Expr(Call(Attribute(Attribute(Name(Load), Load), Load))),
Expr(Call(Attribute(Attribute(Name(Load), Load), Load), Attribute(Name(Load), Load))),
Assign(Attribute(Name(Load), Store), Constant)), FunctionDef(arguments(arg, arg, arg),
Expr(Call(Attribute(Name(Load), Load), Name(Load), Name(Load))), Assign(Tuple(Name(Store),
Name(Store), Store), Call(Attribute(Name(Load), Load), Attribute(Name(Load), Load), Name(Load))),
Expr(Call(Attribute(Name(Load), Load), Attribute(Name(Load), Load), Name(Load), Name(Load))))),
FunctionDef(arguments, Assign(Name(Store), Call(Attribute(Name(Load), Load))),
Expr(Call(Attribute(Name(Load), Load), Constant)), Expr(Call(Attribute(Call(Attribute(Name(Load),
Load), keyword(Attribute(Name(Load), Load)), keyword(Constant)), Load))), Assign(Name(Store),
Call(Name(Load), Name(Load))), Expr(Call(Attribute(Attribute(Name(Load), Load), Load), Constant)),
Assign(Name(Store), Call(Name(Load), Name(Load))), Expr(Call(Attribute(Attribute(Name(Load), Load),
Load), Constant)), Assign(Name(Store), Call(Name(Load), Name(Load))),
Expr(Call(Attribute(Attribute(Name(Load), Load), Load), Constant)), Assign(Name(Store),
Call(Name(Load), Constant)), Assign(Name(Store), Call(Name(Load), Constant)), Assign(Name(Store),
Call(Name(Load), Constant)), Expr(Call(Attribute(Name(Load), Load), Attribute(Name(Load), Load))),
Expr(Call(Attribute(Name(Load), Load), Attribute(Name(Load), Load))),
Expr(Call(Attribute(Name(Load), Load), Attribute(Name(Load), Load))),
Expr(Call(Attribute(Name(Load), Load)))), If(Compare(Name(Load), Eq, Constant),
Expr(Call(Name(Load)))))
