# Each line is one meaning, under all of its phrasings. Where several fit, the longest is used.
# terms.stet says what each section is for.
[topic]
how long, for how long, how much time, time, timing, how long do i need to, how long does it take
temperature, temp, what temperature, what temp, how hot
how, best way, what is the best way, what's the best way
how much, how many
safe, safely

[action]
cook, cooking
roast, roasting
bake, baking
boil, boiling
fry, frying
deep fry, deep frying
smoke, smoking
brine, brining
baste, basting
carve, carving
rest, resting
wash, washing, rinse, rinsing
freeze, freezing
thaw, thawing, defrost, defrosting, unfreeze
refrigerate, refrigerating, chill, chilling
reheat, reheating, re heat, warm up
store, storing, keep
make, making, prepare, preparing
thicken, thickening
fix, rescue

[state]
raw, uncooked
cooked
precooked, pre cooked
undercooked, underdone
overcooked, overdone
burnt, burned
fresh
frozen
thawed, defrosted
stuffed
unstuffed
boneless, deboned
bone in
whole
leftover, leftovers, left over
canned, tinned
lumpy
runny, watery

[comparison]
under
over
below
above
less
fewer
more
plus
minus
before
after
within
until
past
beyond

[negation]
not, don't, dont, doesn't, doesnt, isn't, isnt, aren't, arent, shouldn't, shouldnt
cannot, can not, can't, cant
won't, wont, will not
didn't, didnt, did not
wasn't, wasnt
weren't, werent
hasn't, hasnt
haven't, havent
hadn't, hadnt
couldn't, couldnt
wouldn't, wouldnt
mustn't, mustnt
needn't, neednt
ain't, aint
no
non
never
without, w/o, with no
free
none
nothing
neither
nor
sans
except

# "Substitute butter for oil" is the opposite of "substitute butter with oil", so a bare
# "substitute" isn't here.
[common]
instead of, in place of, substitute for, sub for, replacement for, alternative to, replace, what can i use instead of
must, do i need to, do i have to
with, w/
per, each
but
from
if
or
when
why
add
buy
cover
eat
get
have
leave
need
put
serve
use

[word]
fridge, refrigerator
stovetop, stove top, hob
slow cooker, crockpot, crock pot
ahead, ahead of time, in advance, beforehand
people, guests, persons
rest of
baking paper
hello fresh

[link]
and, &
at, @
for
in
on
to

# A bare "can" isn't here, since it may be a can of pumpkin.
[filler]
a, an, the, of, i, i'm, me, my, we, our, you, your, it, is, are, be, do, does, should
what is, what's, whats
hi, hello, hey, please, pls, thanks, thank you, quick question

# These are fillers too, but they ask what's allowed. fillers.stet finds where that counts.
[can_i]
can i, can we, can you, could i

[is_it_ok]
is it ok, is it okay, is it possible
