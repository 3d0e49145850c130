# Weather Bulletin Assembler

A command that cuts a noisy feed into coded weather bulletins. So far it lists the feed's marks, and
the words that aren't five digits.
