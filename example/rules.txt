# In each language, the first rule that matches a count selects its form.

[en]
one: n = 1
other: otherwise

[fr]
one: n < 2
many: n % 1000000 = 0
other: otherwise

[pl]
one: n = 1
few: n % 10 = 2..4 and n % 100 != 12..14
many: otherwise

[ru]
one: n % 10 = 1 and n % 100 != 11
few: n % 10 = 2..4 and n % 100 != 12..14
many: n % 10 = 0, 5..9 or n % 100 = 11..14
other: otherwise

[sl]
one: n % 100 = 1
two: n % 100 = 2
few: n % 100 = 3..4
other: otherwise
