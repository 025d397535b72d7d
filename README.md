# Plural Forms for Launch

A game has to say "1 coin" and "22 coins" in languages with up to six plural forms. Its old C
module, in legacy/, hard-codes the choice of form and fills in the message. This command keeps the
C filling, takes the choice from a rule file, and tells you what the switch changes and which
translations are missing, for every count from 0 to 9,223,372,036,854,775,807.

## Running it
Building needs a C compiler. Keep the folder plurals.foreign beside the program.

    $ stet build -o tmp/plurals
    $ tmp/plurals say example/rules.txt example/messages.txt pl coins 1 21 22
    1 moneta
    21 monet
    22 monety
    $ tmp/plurals check example/rules.txt example/messages.txt
    en: ready
      counts 0 to 2 cover every case (period 1)
    fr: not ready
      counts 0 to 1000001 cover every case (period 1000000)
      changed: other becomes many, first at 1000000
      missing text: coins.many, first needed at 1000000
    pl: ready
      counts 0 to 101 cover every case (period 100)
      changed: one becomes many, first at 21
    ru: ready
      counts 0 to 99 cover every case (period 100)
      never selected: the rule for other on line 21
    sl: not ready
      counts 0 to 99 cover every case (period 100)
      new: the old module doesn't know sl
      missing text: coins.two, first needed at 2
    3 of 5 languages ready

It exits with 0 if all is well, 1 if a language isn't ready or `say` lacks a text, 2 for bad input,
and 3 if output was lost.

## The files
Both are UTF-8, with a heading for each language. A line that starts with `#` is a comment.

    [pl]
    one: n = 1
    few: n % 10 = 2..4 and n % 100 != 12..14
    many: otherwise

A rule names a form: `zero`, `one`, `two`, `few`, `many` or `other`. The first rule that matches
wins, and each language needs an `otherwise`. A test compares `n` or `n % DIVISOR` with a list such
as `0, 5..9` by `=` or `!=`, or with one number by `<`, `<=`, `>` or `>=`. Join tests with `and` and
`or`, of which `and` binds more tightly.

    [pl]
    coins.one = %d moneta
    coins.few = %d monety
    coins.many = %d monet

In a message, `%d` is the count and `%%` is a percent sign. Anything else is copied as it is.

## How a few counts cover them all
Both versions only compare the count with thresholds and take its remainders. The remainders repeat
with a period, the least common multiple of all the divisors. So `check` tries one period from 0,
and one from each threshold. A far threshold costs no more than a near one, but the time grows with
the period: a million is instant, and a billion takes about ten seconds.

## What's proved
These hold for every count and every rule table.
- A count selects exactly one form, that of the first rule that matches.
- A rule is listed as never selected if, and only if, no count selects it.
- Every change of form is listed, each listed change is real, and no smaller count causes it. This
  compares the rules with the old module's answers up to one period past its threshold, repeated.
- A language that has rules is ready if, and only if, a visible text is found for every message at
  every count. Each text that's listed as missing wasn't found, and comes with the smallest count
  that needs it.

## What's only tested or checked
- Nothing is proved about the C code. That it really repeats as it declares is checked on 17,000
  counts for each language at each `check`, and tested on 200,000. Its filling is tested.
- Reading the files, what each comparison means, looking up a text, telling whether it's visible,
  and turning the findings into the report and the exit code are only tested. One test compares the
  report on generated rules with a model that tries each count in turn.
