import ./notation { parse }

expect is_balanced(parse(each("", "a", "()", "a(b<c)d)e()")))
expect not is_balanced(parse(each("(", ")", ")(", "(a))(")))
