# %d stands for the count.

[en]
coins.one = %d coin
coins.other = %d coins

[fr]
coins.one = %d pièce
coins.other = %d pièces

[pl]
coins.one = %d moneta
coins.few = %d monety
coins.many = %d monet

[ru]
coins.one = %d монета
coins.few = %d монеты
coins.many = %d монет

[sl]
coins.one = %d kovanec
coins.two =
coins.few = %d kovanci
coins.other = %d kovancev
