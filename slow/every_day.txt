The attic: all 9999 days are won, with fingerprint 48dbb021
Tram street: all 9999 days are won, with fingerprint 96dc7815
Dance hall: all 9999 days are won, with fingerprint 315f1511
Lighthouse: all 9999 days are won, with fingerprint d784abd7
Observatory: all 9999 days are won, with fingerprint bd269a2d
The fault: all 9999 days are won, with fingerprint cf6039e6
