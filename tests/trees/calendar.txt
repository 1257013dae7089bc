Module(Expr(Constant), Import(alias), Import(alias), Import(alias), ImportFrom(alias),
Assign(Name:__all__(Store), List(Constant, Constant, Constant, Constant, Constant, Constant,
Constant, Constant, Constant, Constant, Constant, Constant, Constant, Constant, Constant, Constant,
Constant, Constant, Constant, Constant, Constant, Constant, Constant, Constant, Constant, Constant,
Constant, Constant, Constant, Constant, Constant, Load)), Assign(Name:error(Store),
Name:ValueError(Load)), ClassDef(Name:ValueError(Load), FunctionDef(arguments(arg, arg),
Assign(Attribute:month(Name:self(Load), Store), Name:month(Load))), FunctionDef(arguments(arg),
Return(BinOp(Constant, Mod, Attribute:month(Name:self(Load), Load))))),
ClassDef(Name:ValueError(Load), FunctionDef(arguments(arg, arg),
Assign(Attribute:weekday(Name:self(Load), Store), Name:weekday(Load))), FunctionDef(arguments(arg),
Return(BinOp(Constant, Mod, Attribute:weekday(Name:self(Load), Load))))),
Assign(Name:January(Store), Constant), Assign(Name:February(Store), Constant),
Assign(Name:mdays(Store), List(Constant, Constant, Constant, Constant, Constant, Constant, Constant,
Constant, Constant, Constant, Constant, Constant, Constant, Load)),
ClassDef(Assign(Name:_months(Store),
ListComp(Attribute:strftime(Call(Attribute:date(Name:datetime(Load), Load), Constant,
BinOp(Name:i(Load), Add, Constant), Constant), Load), comprehension(Name:i(Store),
Call(Name:range(Load), Constant)))), Expr(Call(Attribute:insert(Name:_months(Load), Load), Constant,
Lambda(arguments(arg), Constant))), FunctionDef(arguments(arg, arg),
Assign(Attribute:format(Name:self(Load), Store), Name:format(Load))), FunctionDef(arguments(arg,
arg), Assign(Name:funcs(Store), Subscript(Attribute:_months(Name:self(Load), Load), Name:i(Load),
Load)), If(Call(Name:isinstance(Load), Name:i(Load), Name:slice(Load)),
Return(ListComp(Call(Name:f(Load), Attribute:format(Name:self(Load), Load)),
comprehension(Name:f(Store), Name:funcs(Load)))), Return(Call(Name:funcs(Load),
Attribute:format(Name:self(Load), Load))))), FunctionDef(arguments(arg), Return(Constant))),
ClassDef(Assign(Name:_days(Store),
ListComp(Attribute:strftime(Call(Attribute:date(Name:datetime(Load), Load), Constant, Constant,
BinOp(Name:i(Load), Add, Constant)), Load), comprehension(Name:i(Store), Call(Name:range(Load),
Constant)))), FunctionDef(arguments(arg, arg), Assign(Attribute:format(Name:self(Load), Store),
Name:format(Load))), FunctionDef(arguments(arg, arg), Assign(Name:funcs(Store),
Subscript(Attribute:_days(Name:self(Load), Load), Name:i(Load), Load)),
If(Call(Name:isinstance(Load), Name:i(Load), Name:slice(Load)), Return(ListComp(Call(Name:f(Load),
Attribute:format(Name:self(Load), Load)), comprehension(Name:f(Store), Name:funcs(Load)))),
Return(Call(Name:funcs(Load), Attribute:format(Name:self(Load), Load))))),
FunctionDef(arguments(arg), Return(Constant))), Assign(Name:day_name(Store),
Call(Name:_localized_day(Load), Constant)), Assign(Name:day_abbr(Store),
Call(Name:_localized_day(Load), Constant)), Assign(Name:month_name(Store),
Call(Name:_localized_month(Load), Constant)), Assign(Name:month_abbr(Store),
Call(Name:_localized_month(Load), Constant)), Assign(Tuple(Name:MONDAY(Store), Name:TUESDAY(Store),
Name:WEDNESDAY(Store), Name:THURSDAY(Store), Name:FRIDAY(Store), Name:SATURDAY(Store),
Name:SUNDAY(Store), Store), Call(Name:range(Load), Constant)), FunctionDef(arguments(arg),
Expr(Constant), Return(BoolOp(And, Compare(BinOp(Name:year(Load), Mod, Constant), Eq, Constant),
BoolOp(Or, Compare(BinOp(Name:year(Load), Mod, Constant), NotEq, Constant),
Compare(BinOp(Name:year(Load), Mod, Constant), Eq, Constant))))), FunctionDef(arguments(arg, arg),
Expr(Constant), AugAssign(Name:y1(Store), Sub, Constant), AugAssign(Name:y2(Store), Sub, Constant),
Return(BinOp(BinOp(BinOp(BinOp(Name:y2(Load), FloorDiv, Constant), Sub, BinOp(Name:y1(Load),
FloorDiv, Constant)), Sub, BinOp(BinOp(Name:y2(Load), FloorDiv, Constant), Sub, BinOp(Name:y1(Load),
FloorDiv, Constant))), Add, BinOp(BinOp(Name:y2(Load), FloorDiv, Constant), Sub,
BinOp(Name:y1(Load), FloorDiv, Constant))))), FunctionDef(arguments(arg, arg, arg), Expr(Constant),
If(UnaryOp(Not, Compare(Attribute:MINYEAR(Name:datetime(Load), Load), LtE, LtE, Name:year(Load),
Attribute:MAXYEAR(Name:datetime(Load), Load))), Assign(Name:year(Store), BinOp(Constant, Add,
BinOp(Name:year(Load), Mod, Constant)))),
Return(Call(Attribute:weekday(Call(Attribute:date(Name:datetime(Load), Load), Name:year(Load),
Name:month(Load), Name:day(Load)), Load)))), FunctionDef(arguments(arg, arg), Expr(Constant),
If(UnaryOp(Not, Compare(Constant, LtE, LtE, Name:month(Load), Constant)),
Raise(Call(Name:IllegalMonthError(Load), Name:month(Load)))), Assign(Name:day1(Store),
Call(Name:weekday(Load), Name:year(Load), Name:month(Load), Constant)), Assign(Name:ndays(Store),
BinOp(Subscript(Name:mdays(Load), Name:month(Load), Load), Add, BoolOp(And,
Compare(Name:month(Load), Eq, Name:February(Load)), Call(Name:isleap(Load), Name:year(Load))))),
Return(Tuple(Name:day1(Load), Name:ndays(Load), Load))), FunctionDef(arguments(arg, arg),
Return(BinOp(Subscript(Name:mdays(Load), Name:month(Load), Load), Add, BoolOp(And,
Compare(Name:month(Load), Eq, Name:February(Load)), Call(Name:isleap(Load), Name:year(Load)))))),
FunctionDef(arguments(arg, arg), If(Compare(Name:month(Load), Eq, Constant),
Return(Tuple(BinOp(Name:year(Load), Sub, Constant), Constant, Load)), Return(Tuple(Name:year(Load),
BinOp(Name:month(Load), Sub, Constant), Load)))), FunctionDef(arguments(arg, arg),
If(Compare(Name:month(Load), Eq, Constant), Return(Tuple(BinOp(Name:year(Load), Add, Constant),
Constant, Load)), Return(Tuple(Name:year(Load), BinOp(Name:month(Load), Add, Constant), Load)))),
ClassDef(Name:object(Load), Expr(Constant), FunctionDef(arguments(arg, arg, Constant),
Assign(Attribute:firstweekday(Name:self(Load), Store), Name:firstweekday(Load))),
FunctionDef(arguments(arg), Return(BinOp(Attribute:_firstweekday(Name:self(Load), Load), Mod,
Constant))), FunctionDef(arguments(arg, arg), Assign(Attribute:_firstweekday(Name:self(Load),
Store), Name:firstweekday(Load))), Assign(Name:firstweekday(Store), Call(Name:property(Load),
Name:getfirstweekday(Load), Name:setfirstweekday(Load))), FunctionDef(arguments(arg),
Expr(Constant), For(Name:i(Store), Call(Name:range(Load), Attribute:firstweekday(Name:self(Load),
Load), BinOp(Attribute:firstweekday(Name:self(Load), Load), Add, Constant)),
Expr(Yield(BinOp(Name:i(Load), Mod, Constant))))), FunctionDef(arguments(arg, arg, arg),
Expr(Constant), For(Tuple(Name:y(Store), Name:m(Store), Name:d(Store), Store),
Call(Attribute:itermonthdays3(Name:self(Load), Load), Name:year(Load), Name:month(Load)),
Expr(Yield(Call(Attribute:date(Name:datetime(Load), Load), Name:y(Load), Name:m(Load),
Name:d(Load)))))), FunctionDef(arguments(arg, arg, arg), Expr(Constant),
Assign(Tuple(Name:day1(Store), Name:ndays(Store), Store), Call(Name:monthrange(Load),
Name:year(Load), Name:month(Load))), Assign(Name:days_before(Store), BinOp(BinOp(Name:day1(Load),
Sub, Attribute:firstweekday(Name:self(Load), Load)), Mod, Constant)),
Expr(YieldFrom(Call(Name:repeat(Load), Constant, Name:days_before(Load)))),
Expr(YieldFrom(Call(Name:range(Load), Constant, BinOp(Name:ndays(Load), Add, Constant)))),
Assign(Name:days_after(Store), BinOp(BinOp(BinOp(Attribute:firstweekday(Name:self(Load), Load), Sub,
Name:day1(Load)), Sub, Name:ndays(Load)), Mod, Constant)), Expr(YieldFrom(Call(Name:repeat(Load),
Constant, Name:days_after(Load))))), FunctionDef(arguments(arg, arg, arg), Expr(Constant),
For(Tuple(Name:i(Store), Name:d(Store), Store), Call(Name:enumerate(Load),
Call(Attribute:itermonthdays(Name:self(Load), Load), Name:year(Load), Name:month(Load)),
Attribute:firstweekday(Name:self(Load), Load)), Expr(Yield(Tuple(Name:d(Load), BinOp(Name:i(Load),
Mod, Constant), Load))))), FunctionDef(arguments(arg, arg, arg), Expr(Constant),
Assign(Tuple(Name:day1(Store), Name:ndays(Store), Store), Call(Name:monthrange(Load),
Name:year(Load), Name:month(Load))), Assign(Name:days_before(Store), BinOp(BinOp(Name:day1(Load),
Sub, Attribute:firstweekday(Name:self(Load), Load)), Mod, Constant)), Assign(Name:days_after(Store),
BinOp(BinOp(BinOp(Attribute:firstweekday(Name:self(Load), Load), Sub, Name:day1(Load)), Sub,
Name:ndays(Load)), Mod, Constant)), Assign(Tuple(Name:y(Store), Name:m(Store), Store),
Call(Name:_prevmonth(Load), Name:year(Load), Name:month(Load))), Assign(Name:end(Store),
BinOp(Call(Name:_monthlen(Load), Name:y(Load), Name:m(Load)), Add, Constant)), For(Name:d(Store),
Call(Name:range(Load), BinOp(Name:end(Load), Sub, Name:days_before(Load)), Name:end(Load)),
Expr(Yield(Tuple(Name:y(Load), Name:m(Load), Name:d(Load), Load)))), For(Name:d(Store),
Call(Name:range(Load), Constant, BinOp(Name:ndays(Load), Add, Constant)),
Expr(Yield(Tuple(Name:year(Load), Name:month(Load), Name:d(Load), Load)))),
Assign(Tuple(Name:y(Store), Name:m(Store), Store), Call(Name:_nextmonth(Load), Name:year(Load),
Name:month(Load))), For(Name:d(Store), Call(Name:range(Load), Constant, BinOp(Name:days_after(Load),
Add, Constant)), Expr(Yield(Tuple(Name:y(Load), Name:m(Load), Name:d(Load), Load))))),
FunctionDef(arguments(arg, arg, arg), Expr(Constant), For(Tuple(Name:i(Store), Tuple(Name:y(Store),
Name:m(Store), Name:d(Store), Store), Store), Call(Name:enumerate(Load),
Call(Attribute:itermonthdays3(Name:self(Load), Load), Name:year(Load), Name:month(Load))),
Expr(Yield(Tuple(Name:y(Load), Name:m(Load), Name:d(Load),
BinOp(BinOp(Attribute:firstweekday(Name:self(Load), Load), Add, Name:i(Load)), Mod, Constant),
Load))))), FunctionDef(arguments(arg, arg, arg), Expr(Constant), Assign(Name:dates(Store),
Call(Name:list(Load), Call(Attribute:itermonthdates(Name:self(Load), Load), Name:year(Load),
Name:month(Load)))), Return(ListComp(Subscript(Name:dates(Load), Slice(Name:i(Load),
BinOp(Name:i(Load), Add, Constant)), Load), comprehension(Name:i(Store), Call(Name:range(Load),
Constant, Call(Name:len(Load), Name:dates(Load)), Constant))))), FunctionDef(arguments(arg, arg,
arg), Expr(Constant), Assign(Name:days(Store), Call(Name:list(Load),
Call(Attribute:itermonthdays2(Name:self(Load), Load), Name:year(Load), Name:month(Load)))),
Return(ListComp(Subscript(Name:days(Load), Slice(Name:i(Load), BinOp(Name:i(Load), Add, Constant)),
Load), comprehension(Name:i(Store), Call(Name:range(Load), Constant, Call(Name:len(Load),
Name:days(Load)), Constant))))), FunctionDef(arguments(arg, arg, arg), Expr(Constant),
Assign(Name:days(Store), Call(Name:list(Load), Call(Attribute:itermonthdays(Name:self(Load), Load),
Name:year(Load), Name:month(Load)))), Return(ListComp(Subscript(Name:days(Load), Slice(Name:i(Load),
BinOp(Name:i(Load), Add, Constant)), Load), comprehension(Name:i(Store), Call(Name:range(Load),
Constant, Call(Name:len(Load), Name:days(Load)), Constant))))), FunctionDef(arguments(arg, arg, arg,
Constant), Expr(Constant), Assign(Name:months(Store),
ListComp(Call(Attribute:monthdatescalendar(Name:self(Load), Load), Name:year(Load), Name:i(Load)),
comprehension(Name:i(Store), Call(Name:range(Load), Name:January(Load), BinOp(Name:January(Load),
Add, Constant))))), Return(ListComp(Subscript(Name:months(Load), Slice(Name:i(Load),
BinOp(Name:i(Load), Add, Name:width(Load))), Load), comprehension(Name:i(Store),
Call(Name:range(Load), Constant, Call(Name:len(Load), Name:months(Load)), Name:width(Load)))))),
FunctionDef(arguments(arg, arg, arg, Constant), Expr(Constant), Assign(Name:months(Store),
ListComp(Call(Attribute:monthdays2calendar(Name:self(Load), Load), Name:year(Load), Name:i(Load)),
comprehension(Name:i(Store), Call(Name:range(Load), Name:January(Load), BinOp(Name:January(Load),
Add, Constant))))), Return(ListComp(Subscript(Name:months(Load), Slice(Name:i(Load),
BinOp(Name:i(Load), Add, Name:width(Load))), Load), comprehension(Name:i(Store),
Call(Name:range(Load), Constant, Call(Name:len(Load), Name:months(Load)), Name:width(Load)))))),
FunctionDef(arguments(arg, arg, arg, Constant), Expr(Constant), Assign(Name:months(Store),
ListComp(Call(Attribute:monthdayscalendar(Name:self(Load), Load), Name:year(Load), Name:i(Load)),
comprehension(Name:i(Store), Call(Name:range(Load), Name:January(Load), BinOp(Name:January(Load),
Add, Constant))))), Return(ListComp(Subscript(Name:months(Load), Slice(Name:i(Load),
BinOp(Name:i(Load), Add, Name:width(Load))), Load), comprehension(Name:i(Store),
Call(Name:range(Load), Constant, Call(Name:len(Load), Name:months(Load)), Name:width(Load))))))),
ClassDef(Name:Calendar(Load), Expr(Constant), FunctionDef(arguments(arg, arg, arg), Expr(Constant),
Expr(Call(Name:print(Load), Call(Attribute:formatweek(Name:self(Load), Load), Name:theweek(Load),
Name:width(Load)), keyword(Constant)))), FunctionDef(arguments(arg, arg, arg, arg), Expr(Constant),
If(Compare(Name:day(Load), Eq, Constant), Assign(Name:s(Store), Constant), Assign(Name:s(Store),
BinOp(Constant, Mod, Name:day(Load)))), Return(Call(Attribute:center(Name:s(Load), Load),
Name:width(Load)))), FunctionDef(arguments(arg, arg, arg), Expr(Constant),
Return(Call(Attribute:join(Constant, Load), GeneratorExp(Call(Attribute:formatday(Name:self(Load),
Load), Name:d(Load), Name:wd(Load), Name:width(Load)), comprehension(Tuple(Name:d(Store),
Name:wd(Store), Store), Name:theweek(Load)))))), FunctionDef(arguments(arg, arg, arg),
Expr(Constant), If(Compare(Name:width(Load), GtE, Constant), Assign(Name:names(Store),
Name:day_name(Load)), Assign(Name:names(Store), Name:day_abbr(Load))),
Return(Call(Attribute:center(Subscript(Subscript(Name:names(Load), Name:day(Load), Load),
Slice(Name:width(Load)), Load), Load), Name:width(Load)))), FunctionDef(arguments(arg, arg),
Expr(Constant), Return(Call(Attribute:join(Constant, Load),
GeneratorExp(Call(Attribute:formatweekday(Name:self(Load), Load), Name:i(Load), Name:width(Load)),
comprehension(Name:i(Store), Call(Attribute:iterweekdays(Name:self(Load), Load))))))),
FunctionDef(arguments(arg, arg, arg, arg, arg, Constant), Expr(Constant), Assign(Name:s(Store),
Subscript(Name:month_name(Load), Name:themonth(Load), Load)), If(Name:withyear(Load),
Assign(Name:s(Store), BinOp(Constant, Mod, Tuple(Name:s(Load), Name:theyear(Load), Load)))),
Return(Call(Attribute:center(Name:s(Load), Load), Name:width(Load)))), FunctionDef(arguments(arg,
arg, arg, arg, arg, Constant, Constant), Expr(Constant), Expr(Call(Name:print(Load),
Call(Attribute:formatmonth(Name:self(Load), Load), Name:theyear(Load), Name:themonth(Load),
Name:w(Load), Name:l(Load)), keyword(Constant)))), FunctionDef(arguments(arg, arg, arg, arg, arg,
Constant, Constant), Expr(Constant), Assign(Name:w(Store), Call(Name:max(Load), Constant,
Name:w(Load))), Assign(Name:l(Store), Call(Name:max(Load), Constant, Name:l(Load))),
Assign(Name:s(Store), Call(Attribute:formatmonthname(Name:self(Load), Load), Name:theyear(Load),
Name:themonth(Load), BinOp(BinOp(Constant, Mult, BinOp(Name:w(Load), Add, Constant)), Sub,
Constant))), Assign(Name:s(Store), Call(Attribute:rstrip(Name:s(Load), Load))),
AugAssign(Name:s(Store), Add, BinOp(Constant, Mult, Name:l(Load))), AugAssign(Name:s(Store), Add,
Call(Attribute:rstrip(Call(Attribute:formatweekheader(Name:self(Load), Load), Name:w(Load)),
Load))), AugAssign(Name:s(Store), Add, BinOp(Constant, Mult, Name:l(Load))), For(Name:week(Store),
Call(Attribute:monthdays2calendar(Name:self(Load), Load), Name:theyear(Load), Name:themonth(Load)),
AugAssign(Name:s(Store), Add, Call(Attribute:rstrip(Call(Attribute:formatweek(Name:self(Load),
Load), Name:week(Load), Name:w(Load)), Load))), AugAssign(Name:s(Store), Add, BinOp(Constant, Mult,
Name:l(Load)))), Return(Name:s(Load))), FunctionDef(arguments(arg, arg, arg, arg, arg, arg,
Constant, Constant, Constant, Constant), Expr(Constant), Assign(Name:w(Store), Call(Name:max(Load),
Constant, Name:w(Load))), Assign(Name:l(Store), Call(Name:max(Load), Constant, Name:l(Load))),
Assign(Name:c(Store), Call(Name:max(Load), Constant, Name:c(Load))), Assign(Name:colwidth(Store),
BinOp(BinOp(BinOp(Name:w(Load), Add, Constant), Mult, Constant), Sub, Constant)),
Assign(Name:v(Store), List(Load)), Assign(Name:a(Store), Attribute:append(Name:v(Load), Load)),
Expr(Call(Name:a(Load), Call(Attribute:rstrip(Call(Attribute:center(Call(Name:repr(Load),
Name:theyear(Load)), Load), BinOp(BinOp(Name:colwidth(Load), Mult, Name:m(Load)), Add,
BinOp(Name:c(Load), Mult, BinOp(Name:m(Load), Sub, Constant)))), Load)))), Expr(Call(Name:a(Load),
BinOp(Constant, Mult, Name:l(Load)))), Assign(Name:header(Store),
Call(Attribute:formatweekheader(Name:self(Load), Load), Name:w(Load))), For(Tuple(Name:i(Store),
Name:row(Store), Store), Call(Name:enumerate(Load),
Call(Attribute:yeardays2calendar(Name:self(Load), Load), Name:theyear(Load), Name:m(Load))),
Assign(Name:months(Store), Call(Name:range(Load), BinOp(BinOp(Name:m(Load), Mult, Name:i(Load)),
Add, Constant), Call(Name:min(Load), BinOp(BinOp(Name:m(Load), Mult, BinOp(Name:i(Load), Add,
Constant)), Add, Constant), Constant))), Expr(Call(Name:a(Load), BinOp(Constant, Mult,
Name:l(Load)))), Assign(Name:names(Store),
GeneratorExp(Call(Attribute:formatmonthname(Name:self(Load), Load), Name:theyear(Load),
Name:k(Load), Name:colwidth(Load), Constant), comprehension(Name:k(Store), Name:months(Load)))),
Expr(Call(Name:a(Load), Call(Attribute:rstrip(Call(Name:formatstring(Load), Name:names(Load),
Name:colwidth(Load), Name:c(Load)), Load)))), Expr(Call(Name:a(Load), BinOp(Constant, Mult,
Name:l(Load)))), Assign(Name:headers(Store), GeneratorExp(Name:header(Load),
comprehension(Name:k(Store), Name:months(Load)))), Expr(Call(Name:a(Load),
Call(Attribute:rstrip(Call(Name:formatstring(Load), Name:headers(Load), Name:colwidth(Load),
Name:c(Load)), Load)))), Expr(Call(Name:a(Load), BinOp(Constant, Mult, Name:l(Load)))),
Assign(Name:height(Store), Call(Name:max(Load), GeneratorExp(Call(Name:len(Load), Name:cal(Load)),
comprehension(Name:cal(Store), Name:row(Load))))), For(Name:j(Store), Call(Name:range(Load),
Name:height(Load)), Assign(Name:weeks(Store), List(Load)), For(Name:cal(Store), Name:row(Load),
If(Compare(Name:j(Load), GtE, Call(Name:len(Load), Name:cal(Load))),
Expr(Call(Attribute:append(Name:weeks(Load), Load), Constant)),
Expr(Call(Attribute:append(Name:weeks(Load), Load), Call(Attribute:formatweek(Name:self(Load),
Load), Subscript(Name:cal(Load), Name:j(Load), Load), Name:w(Load)))))), Expr(Call(Name:a(Load),
Call(Attribute:rstrip(Call(Name:formatstring(Load), Name:weeks(Load), Name:colwidth(Load),
Name:c(Load)), Load)))), Expr(Call(Name:a(Load), BinOp(Constant, Mult, Name:l(Load)))))),
Return(Call(Attribute:join(Constant, Load), Name:v(Load)))), FunctionDef(arguments(arg, arg, arg,
arg, arg, arg, Constant, Constant, Constant, Constant), Expr(Constant), Expr(Call(Name:print(Load),
Call(Attribute:formatyear(Name:self(Load), Load), Name:theyear(Load), Name:w(Load), Name:l(Load),
Name:c(Load), Name:m(Load)), keyword(Constant))))), ClassDef(Name:Calendar(Load), Expr(Constant),
Assign(Name:cssclasses(Store), List(Constant, Constant, Constant, Constant, Constant, Constant,
Constant, Load)), Assign(Name:cssclasses_weekday_head(Store), Name:cssclasses(Load)),
Assign(Name:cssclass_noday(Store), Constant), Assign(Name:cssclass_month_head(Store), Constant),
Assign(Name:cssclass_month(Store), Constant), Assign(Name:cssclass_year_head(Store), Constant),
Assign(Name:cssclass_year(Store), Constant), FunctionDef(arguments(arg, arg, arg), Expr(Constant),
If(Compare(Name:day(Load), Eq, Constant), Return(BinOp(Constant, Mod,
Attribute:cssclass_noday(Name:self(Load), Load))), Return(BinOp(Constant, Mod,
Tuple(Subscript(Attribute:cssclasses(Name:self(Load), Load), Name:weekday(Load), Load),
Name:day(Load), Load))))), FunctionDef(arguments(arg, arg), Expr(Constant), Assign(Name:s(Store),
Call(Attribute:join(Constant, Load), GeneratorExp(Call(Attribute:formatday(Name:self(Load), Load),
Name:d(Load), Name:wd(Load)), comprehension(Tuple(Name:d(Store), Name:wd(Store), Store),
Name:theweek(Load))))), Return(BinOp(Constant, Mod, Name:s(Load)))), FunctionDef(arguments(arg,
arg), Expr(Constant), Return(BinOp(Constant, Mod,
Tuple(Subscript(Attribute:cssclasses_weekday_head(Name:self(Load), Load), Name:day(Load), Load),
Subscript(Name:day_abbr(Load), Name:day(Load), Load), Load)))), FunctionDef(arguments(arg),
Expr(Constant), Assign(Name:s(Store), Call(Attribute:join(Constant, Load),
GeneratorExp(Call(Attribute:formatweekday(Name:self(Load), Load), Name:i(Load)),
comprehension(Name:i(Store), Call(Attribute:iterweekdays(Name:self(Load), Load)))))),
Return(BinOp(Constant, Mod, Name:s(Load)))), FunctionDef(arguments(arg, arg, arg, arg, Constant),
Expr(Constant), If(Name:withyear(Load), Assign(Name:s(Store), BinOp(Constant, Mod,
Tuple(Subscript(Name:month_name(Load), Name:themonth(Load), Load), Name:theyear(Load), Load))),
Assign(Name:s(Store), BinOp(Constant, Mod, Subscript(Name:month_name(Load), Name:themonth(Load),
Load)))), Return(BinOp(Constant, Mod, Tuple(Attribute:cssclass_month_head(Name:self(Load), Load),
Name:s(Load), Load)))), FunctionDef(arguments(arg, arg, arg, arg, Constant), Expr(Constant),
Assign(Name:v(Store), List(Load)), Assign(Name:a(Store), Attribute:append(Name:v(Load), Load)),
Expr(Call(Name:a(Load), BinOp(Constant, Mod, Attribute:cssclass_month(Name:self(Load), Load)))),
Expr(Call(Name:a(Load), Constant)), Expr(Call(Name:a(Load),
Call(Attribute:formatmonthname(Name:self(Load), Load), Name:theyear(Load), Name:themonth(Load),
keyword(Name:withyear(Load))))), Expr(Call(Name:a(Load), Constant)), Expr(Call(Name:a(Load),
Call(Attribute:formatweekheader(Name:self(Load), Load)))), Expr(Call(Name:a(Load), Constant)),
For(Name:week(Store), Call(Attribute:monthdays2calendar(Name:self(Load), Load), Name:theyear(Load),
Name:themonth(Load)), Expr(Call(Name:a(Load), Call(Attribute:formatweek(Name:self(Load), Load),
Name:week(Load)))), Expr(Call(Name:a(Load), Constant))), Expr(Call(Name:a(Load), Constant)),
Expr(Call(Name:a(Load), Constant)), Return(Call(Attribute:join(Constant, Load), Name:v(Load)))),
FunctionDef(arguments(arg, arg, arg, Constant), Expr(Constant), Assign(Name:v(Store), List(Load)),
Assign(Name:a(Store), Attribute:append(Name:v(Load), Load)), Assign(Name:width(Store),
Call(Name:max(Load), Name:width(Load), Constant)), Expr(Call(Name:a(Load), BinOp(Constant, Mod,
Attribute:cssclass_year(Name:self(Load), Load)))), Expr(Call(Name:a(Load), Constant)),
Expr(Call(Name:a(Load), BinOp(Constant, Mod, Tuple(Name:width(Load),
Attribute:cssclass_year_head(Name:self(Load), Load), Name:theyear(Load), Load)))),
For(Name:i(Store), Call(Name:range(Load), Name:January(Load), BinOp(Name:January(Load), Add,
Constant), Name:width(Load)), Assign(Name:months(Store), Call(Name:range(Load), Name:i(Load),
Call(Name:min(Load), BinOp(Name:i(Load), Add, Name:width(Load)), Constant))),
Expr(Call(Name:a(Load), Constant)), For(Name:m(Store), Name:months(Load), Expr(Call(Name:a(Load),
Constant)), Expr(Call(Name:a(Load), Call(Attribute:formatmonth(Name:self(Load), Load),
Name:theyear(Load), Name:m(Load), keyword(Constant)))), Expr(Call(Name:a(Load), Constant))),
Expr(Call(Name:a(Load), Constant))), Expr(Call(Name:a(Load), Constant)),
Return(Call(Attribute:join(Constant, Load), Name:v(Load)))), FunctionDef(arguments(arg, arg, arg,
arg, arg, Constant, Constant, Constant), Expr(Constant), If(Compare(Name:encoding(Load), Is,
Constant), Assign(Name:encoding(Store), Call(Attribute:getdefaultencoding(Name:sys(Load), Load)))),
Assign(Name:v(Store), List(Load)), Assign(Name:a(Store), Attribute:append(Name:v(Load), Load)),
Expr(Call(Name:a(Load), BinOp(Constant, Mod, Name:encoding(Load)))), Expr(Call(Name:a(Load),
Constant)), Expr(Call(Name:a(Load), Constant)), Expr(Call(Name:a(Load), Constant)),
Expr(Call(Name:a(Load), BinOp(Constant, Mod, Name:encoding(Load)))), If(Compare(Name:css(Load),
IsNot, Constant), Expr(Call(Name:a(Load), BinOp(Constant, Mod, Name:css(Load))))),
Expr(Call(Name:a(Load), BinOp(Constant, Mod, Name:theyear(Load)))), Expr(Call(Name:a(Load),
Constant)), Expr(Call(Name:a(Load), Constant)), Expr(Call(Name:a(Load),
Call(Attribute:formatyear(Name:self(Load), Load), Name:theyear(Load), Name:width(Load)))),
Expr(Call(Name:a(Load), Constant)), Expr(Call(Name:a(Load), Constant)),
Return(Call(Attribute:encode(Call(Attribute:join(Constant, Load), Name:v(Load)), Load),
Name:encoding(Load), Constant)))), ClassDef(FunctionDef(arguments(arg, arg),
Assign(Attribute:locale(Name:self(Load), Store), Name:locale(Load)),
Assign(Attribute:oldlocale(Name:self(Load), Store), Constant)), FunctionDef(arguments(arg),
Assign(Attribute:oldlocale(Name:self(Load), Store), Call(Attribute:setlocale(Name:_locale(Load),
Load), Attribute:LC_TIME(Name:_locale(Load), Load), Constant)),
Expr(Call(Attribute:setlocale(Name:_locale(Load), Load), Attribute:LC_TIME(Name:_locale(Load),
Load), Attribute:locale(Name:self(Load), Load)))), FunctionDef(arguments(arg, arg),
If(Compare(Attribute:oldlocale(Name:self(Load), Load), Is, Constant), Return),
Expr(Call(Attribute:setlocale(Name:_locale(Load), Load), Attribute:LC_TIME(Name:_locale(Load),
Load), Attribute:oldlocale(Name:self(Load), Load))))), FunctionDef(arguments,
Assign(Name:locale(Store), Call(Attribute:setlocale(Name:_locale(Load), Load),
Attribute:LC_TIME(Name:_locale(Load), Load), Constant)), If(Compare(Name:locale(Load), Eq,
Constant), With(withitem(Call(Name:different_locale(Load), Constant)), Assign(Name:locale(Store),
Call(Attribute:setlocale(Name:_locale(Load), Load), Attribute:LC_TIME(Name:_locale(Load), Load),
Constant)))), Return(Name:locale(Load))), ClassDef(Name:TextCalendar(Load), Expr(Constant),
FunctionDef(arguments(arg, arg, arg, Constant, Constant),
Expr(Call(Attribute:__init__(Name:TextCalendar(Load), Load), Name:self(Load),
Name:firstweekday(Load))), If(Compare(Name:locale(Load), Is, Constant), Assign(Name:locale(Store),
Call(Name:_get_default_locale(Load)))), Assign(Attribute:locale(Name:self(Load), Store),
Name:locale(Load))), FunctionDef(arguments(arg, arg, arg),
With(withitem(Call(Name:different_locale(Load), Attribute:locale(Name:self(Load), Load))),
Return(Call(Attribute:formatweekday(Call(Name:super(Load)), Load), Name:day(Load),
Name:width(Load))))), FunctionDef(arguments(arg, arg, arg, arg, arg, Constant),
With(withitem(Call(Name:different_locale(Load), Attribute:locale(Name:self(Load), Load))),
Return(Call(Attribute:formatmonthname(Call(Name:super(Load)), Load), Name:theyear(Load),
Name:themonth(Load), Name:width(Load), Name:withyear(Load)))))), ClassDef(Name:HTMLCalendar(Load),
Expr(Constant), FunctionDef(arguments(arg, arg, arg, Constant, Constant),
Expr(Call(Attribute:__init__(Name:HTMLCalendar(Load), Load), Name:self(Load),
Name:firstweekday(Load))), If(Compare(Name:locale(Load), Is, Constant), Assign(Name:locale(Store),
Call(Name:_get_default_locale(Load)))), Assign(Attribute:locale(Name:self(Load), Store),
Name:locale(Load))), FunctionDef(arguments(arg, arg),
With(withitem(Call(Name:different_locale(Load), Attribute:locale(Name:self(Load), Load))),
Return(Call(Attribute:formatweekday(Call(Name:super(Load)), Load), Name:day(Load))))),
FunctionDef(arguments(arg, arg, arg, arg, Constant), With(withitem(Call(Name:different_locale(Load),
Attribute:locale(Name:self(Load), Load))),
Return(Call(Attribute:formatmonthname(Call(Name:super(Load)), Load), Name:theyear(Load),
Name:themonth(Load), Name:withyear(Load)))))), Assign(Name:c(Store), Call(Name:TextCalendar(Load))),
Assign(Name:firstweekday(Store), Attribute:getfirstweekday(Name:c(Load), Load)),
FunctionDef(arguments(arg), If(UnaryOp(Not, Compare(Name:MONDAY(Load), LtE, LtE,
Name:firstweekday(Load), Name:SUNDAY(Load))), Raise(Call(Name:IllegalWeekdayError(Load),
Name:firstweekday(Load)))), Assign(Attribute:firstweekday(Name:c(Load), Store),
Name:firstweekday(Load))), Assign(Name:monthcalendar(Store),
Attribute:monthdayscalendar(Name:c(Load), Load)), Assign(Name:prweek(Store),
Attribute:prweek(Name:c(Load), Load)), Assign(Name:week(Store), Attribute:formatweek(Name:c(Load),
Load)), Assign(Name:weekheader(Store), Attribute:formatweekheader(Name:c(Load), Load)),
Assign(Name:prmonth(Store), Attribute:prmonth(Name:c(Load), Load)), Assign(Name:month(Store),
Attribute:formatmonth(Name:c(Load), Load)), Assign(Name:calendar(Store),
Attribute:formatyear(Name:c(Load), Load)), Assign(Name:prcal(Store), Attribute:pryear(Name:c(Load),
Load)), Assign(Name:_colwidth(Store), BinOp(BinOp(Constant, Mult, Constant), Sub, Constant)),
Assign(Name:_spacing(Store), Constant), FunctionDef(arguments(arg, arg, arg, Name:_colwidth(Load),
Name:_spacing(Load)), Expr(Constant), Expr(Call(Name:print(Load), Call(Name:formatstring(Load),
Name:cols(Load), Name:colwidth(Load), Name:spacing(Load))))), FunctionDef(arguments(arg, arg, arg,
Name:_colwidth(Load), Name:_spacing(Load)), Expr(Constant), AugAssign(Name:spacing(Store), Mult,
Constant), Return(Call(Attribute:join(Name:spacing(Load), Load),
GeneratorExp(Call(Attribute:center(Name:c(Load), Load), Name:colwidth(Load)),
comprehension(Name:c(Store), Name:cols(Load)))))), Assign(Name:EPOCH(Store), Constant),
Assign(Name:_EPOCH_ORD(Store), Call(Attribute:toordinal(Call(Attribute:date(Name:datetime(Load),
Load), Name:EPOCH(Load), Constant, Constant), Load))), FunctionDef(arguments(arg), Expr(Constant),
Assign(Tuple(Name:year(Store), Name:month(Store), Name:day(Store), Name:hour(Store),
Name:minute(Store), Name:second(Store), Store), Subscript(Name:tuple(Load), Slice(Constant), Load)),
Assign(Name:days(Store),
BinOp(BinOp(BinOp(Call(Attribute:toordinal(Call(Attribute:date(Name:datetime(Load), Load),
Name:year(Load), Name:month(Load), Constant), Load)), Sub, Name:_EPOCH_ORD(Load)), Add,
Name:day(Load)), Sub, Constant)), Assign(Name:hours(Store), BinOp(BinOp(Name:days(Load), Mult,
Constant), Add, Name:hour(Load))), Assign(Name:minutes(Store), BinOp(BinOp(Name:hours(Load), Mult,
Constant), Add, Name:minute(Load))), Assign(Name:seconds(Store), BinOp(BinOp(Name:minutes(Load),
Mult, Constant), Add, Name:second(Load))), Return(Name:seconds(Load))), FunctionDef(arguments(arg),
Import(alias), Assign(Name:parser(Store), Call(Attribute:ArgumentParser(Name:argparse(Load),
Load))), Assign(Name:textgroup(Store), Call(Attribute:add_argument_group(Name:parser(Load), Load),
Constant)), Assign(Name:htmlgroup(Store), Call(Attribute:add_argument_group(Name:parser(Load),
Load), Constant)), Expr(Call(Attribute:add_argument(Name:textgroup(Load), Load), Constant, Constant,
keyword(Name:int(Load)), keyword(Constant), keyword(Constant))),
Expr(Call(Attribute:add_argument(Name:textgroup(Load), Load), Constant, Constant,
keyword(Name:int(Load)), keyword(Constant), keyword(Constant))),
Expr(Call(Attribute:add_argument(Name:textgroup(Load), Load), Constant, Constant,
keyword(Name:int(Load)), keyword(Constant), keyword(Constant))),
Expr(Call(Attribute:add_argument(Name:textgroup(Load), Load), Constant, Constant,
keyword(Name:int(Load)), keyword(Constant), keyword(Constant))),
Expr(Call(Attribute:add_argument(Name:htmlgroup(Load), Load), Constant, Constant, keyword(Constant),
keyword(Constant))), Expr(Call(Attribute:add_argument(Name:parser(Load), Load), Constant, Constant,
keyword(Constant), keyword(Constant))), Expr(Call(Attribute:add_argument(Name:parser(Load), Load),
Constant, Constant, keyword(Constant), keyword(Constant))),
Expr(Call(Attribute:add_argument(Name:parser(Load), Load), Constant, Constant, keyword(Constant),
keyword(Tuple(Constant, Constant, Load)), keyword(Constant))),
Expr(Call(Attribute:add_argument(Name:parser(Load), Load), Constant, keyword(Constant),
keyword(Name:int(Load)), keyword(Constant))), Expr(Call(Attribute:add_argument(Name:parser(Load),
Load), Constant, keyword(Constant), keyword(Name:int(Load)), keyword(Constant))),
Assign(Name:options(Store), Call(Attribute:parse_args(Name:parser(Load), Load),
Subscript(Name:args(Load), Slice(Constant), Load))), If(BoolOp(And,
Attribute:locale(Name:options(Load), Load), UnaryOp(Not, Attribute:encoding(Name:options(Load),
Load))), Expr(Call(Attribute:error(Name:parser(Load), Load), Constant)),
Expr(Call(Attribute:exit(Name:sys(Load), Load), Constant))), Assign(Name:locale(Store),
Tuple(Attribute:locale(Name:options(Load), Load), Attribute:encoding(Name:options(Load), Load),
Load)), If(Compare(Attribute:type(Name:options(Load), Load), Eq, Constant),
If(Attribute:locale(Name:options(Load), Load), Assign(Name:cal(Store),
Call(Name:LocaleHTMLCalendar(Load), keyword(Name:locale(Load)))), Assign(Name:cal(Store),
Call(Name:HTMLCalendar(Load)))), Assign(Name:encoding(Store), Attribute:encoding(Name:options(Load),
Load)), If(Compare(Name:encoding(Load), Is, Constant), Assign(Name:encoding(Store),
Call(Attribute:getdefaultencoding(Name:sys(Load), Load)))), Assign(Name:optdict(Store),
Call(Name:dict(Load), keyword(Name:encoding(Load)), keyword(Attribute:css(Name:options(Load),
Load)))), Assign(Name:write(Store),
Attribute:write(Attribute:buffer(Attribute:stdout(Name:sys(Load), Load), Load), Load)),
If(Compare(Attribute:year(Name:options(Load), Load), Is, Constant), Expr(Call(Name:write(Load),
Call(Attribute:formatyearpage(Name:cal(Load), Load),
Attribute:year(Call(Attribute:today(Attribute:date(Name:datetime(Load), Load), Load)), Load),
keyword(Name:optdict(Load))))), If(Compare(Attribute:month(Name:options(Load), Load), Is, Constant),
Expr(Call(Name:write(Load), Call(Attribute:formatyearpage(Name:cal(Load), Load),
Attribute:year(Name:options(Load), Load), keyword(Name:optdict(Load))))),
Expr(Call(Attribute:error(Name:parser(Load), Load), Constant)),
Expr(Call(Attribute:exit(Name:sys(Load), Load), Constant)))),
If(Attribute:locale(Name:options(Load), Load), Assign(Name:cal(Store),
Call(Name:LocaleTextCalendar(Load), keyword(Name:locale(Load)))), Assign(Name:cal(Store),
Call(Name:TextCalendar(Load)))), Assign(Name:optdict(Store), Call(Name:dict(Load),
keyword(Attribute:width(Name:options(Load), Load)), keyword(Attribute:lines(Name:options(Load),
Load)))), If(Compare(Attribute:month(Name:options(Load), Load), Is, Constant),
Assign(Subscript(Name:optdict(Load), Constant, Store), Attribute:spacing(Name:options(Load), Load)),
Assign(Subscript(Name:optdict(Load), Constant, Store), Attribute:months(Name:options(Load), Load))),
If(Compare(Attribute:year(Name:options(Load), Load), Is, Constant), Assign(Name:result(Store),
Call(Attribute:formatyear(Name:cal(Load), Load),
Attribute:year(Call(Attribute:today(Attribute:date(Name:datetime(Load), Load), Load)), Load),
keyword(Name:optdict(Load)))), If(Compare(Attribute:month(Name:options(Load), Load), Is, Constant),
Assign(Name:result(Store), Call(Attribute:formatyear(Name:cal(Load), Load),
Attribute:year(Name:options(Load), Load), keyword(Name:optdict(Load)))), Assign(Name:result(Store),
Call(Attribute:formatmonth(Name:cal(Load), Load), Attribute:year(Name:options(Load), Load),
Attribute:month(Name:options(Load), Load), keyword(Name:optdict(Load)))))),
Assign(Name:write(Store), Attribute:write(Attribute:stdout(Name:sys(Load), Load), Load)),
If(Attribute:encoding(Name:options(Load), Load), Assign(Name:result(Store),
Call(Attribute:encode(Name:result(Load), Load), Attribute:encoding(Name:options(Load), Load))),
Assign(Name:write(Store), Attribute:write(Attribute:buffer(Attribute:stdout(Name:sys(Load), Load),
Load), Load))), Expr(Call(Name:write(Load), Name:result(Load))))), If(Compare(Name:__name__(Load),
Eq, Constant), Expr(Call(Name:main(Load), Attribute:argv(Name:sys(Load), Load)))))
