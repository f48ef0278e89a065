The attic: all 9999 days are won, with fingerprint 04d55376
Tram street: all 9999 days are won, with fingerprint fd7d5116
Dance hall: all 9999 days are won, with fingerprint 3f5c77a4
Lighthouse: all 9999 days are won, with fingerprint 8db76f04
Observatory: all 9999 days are won, with fingerprint 56c43505
The fault: all 9999 days are won, with fingerprint 1b871d62
