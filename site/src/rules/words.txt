BAG Carries your books to school
BEG What a dog does at the table
BIG Not little
BOG Wet, squelchy ground
BUG A creepy-crawly

BAD Not good
BED Where you sleep
BID An offer at an auction
BOD
BUD A flower before it opens

BALL Round and bouncy
BELL Rings when the lesson ends
BILL What the waiter brings last
BOLL
BULL Unwelcome in a china shop

BAN To forbid
BIN Where the rubbish goes
BUN A burger's home

BAND A group of musicians
BEND A curve in the road
BIND To tie up tightly
BOND A close tie, or agent 007

BARN Where the hay is kept
BORN Brought into the world
BURN What toast does if forgotten

BAT Sleeps upside down
BET A wager
BIT A small piece
BOT An automated helper
BUT However

CAB A taxi
COB What corn comes on
CUB A baby bear

CAP A hat with a peak
COP A police officer
CUP Sits on a saucer

CARD Sent on a birthday
CORD Thick string
CURD Goes with whey

CAT Purrs
COT A baby's bed
CUT What scissors do

CHAMP The winner, for short
CHIMP A clever ape, for short
CHOMP To munch noisily
CHUMP A silly person

CHAP A fellow
CHIP A fried strip of potato
CHOP What an axe does

CLACK
CLICK What a computer mouse does
CLOCK Has hands and tells the time
CLUCK What a hen says

CLAP To applaud
CLIP Holds papers together
CLOP The sound of a hoof

CRASS
CRESS Goes in an egg sandwich
CROSS Rather annoyed

DEN A fox's home
DIN A dreadful noise
DON
DUN

DESK Where a pupil sits
DISK Flat and round, once floppy
DUSK Just before dark

DIG What a spade is for
DOG Barks
DUG Made a hole

FALL Autumn, or a tumble
FELL Took a tumble
FILL To pour up to the brim
FULL With no room for pudding

FAN Keeps you cool
FEN A marshy lowland
FIN A shark's giveaway
FUN A good time

FARM Old MacDonald had one
FIRM Not wobbly
FORM Has boxes to fill in

FLAP What wings do
FLIP What you do to a pancake
FLOP A total failure

FLACK
FLECK A tiny speck
FLICK A quick move of the finger
FLOCK A crowd of sheep

HAG
HOG A big pig
HUG A warm squeeze

HALL Where assembly is held
HELL
HILL Jack and Jill went up one
HULL The body of a ship

HAM Pink sandwich filling
HEM The edge of a skirt
HIM Not her
HUM To sing with closed lips

HAT Worn on the head
HIT A chart-topping song
HOT Not cold
HUT A little wooden shelter

HATCH To come out of an egg
HITCH A small snag
HUTCH A pet rabbit's home

JAG
JIG A lively Irish dance
JOG A gentle run
JUG Pours the milk

LACK A shortage
LICK What you do to a lolly
LOCK Needs a key
LUCK What a four-leaf clover brings

LAG To fall behind
LEG A spider has eight
LOG Wood for the fire
LUG To carry with effort

LAMP Where a genie lives
LIMP To walk with a sore foot
LUMP A cube of sugar

LAP Once round the track
LIP The edge of a mouth
LOP

MAD Like the Hatter
MID
MOD
MUD What hippos wallow in

MALL A shopping centre
MILL Grinds the flour
MOLL
MULL To think over

MASS Measured in kilograms
MESS The state of your bedroom
MISS To fail to hit
MOSS No rolling stone gathers it
MUSS

MAST Holds up the sail
MIST Thin fog
MOST Nearly all
MUST Has to

NET Catches fish or footballs
NIT A louse's egg
NOT
NUT A squirrel's snack

PACK Fifty-two cards
PECK What a beak does
PICK To choose
POCK
PUCK Slides about in ice hockey

PAN Fries the eggs
PEN Writes in ink
PIN So quiet you hear it drop
PUN A play on words

PAP
PEP Energy, or a kind of talk
PIP An apple seed
POP A balloon's last word
PUP A young dog

PAT A gentle tap on the back
PET The teacher's favourite
PIT A deep hole
POT Holds a plant, or tea
PUT To place

RAD
RED The colour that means stop
RID
ROD Used for fishing

RAG An old scrap of cloth
RIG Drills for oil at sea
RUG A small carpet

RANG Telephoned
RING Worn on a finger
RUNG A step of a ladder

RAT Followed the Pied Piper
ROT To go bad
RUT A groove to get stuck in

SACK What Santa carries
SICK Too poorly for school
SOCK Goes inside a shoe
SUCK To drink through a straw

SAP Flows inside a tree
SIP A tiny drink
SOP
SUP

SANG Performed with the choir
SING What a choir does
SONG Has verses and a chorus
SUNG

SLAP A smack
SLIP What banana skins make you do
SLOP To spill messily

SPAN The reach of a bridge
SPIN To turn round and round
SPUN Made a web

STACK A neat pile
STICK Thrown for a dog
STOCK The base of a soup
STUCK Unable to budge

STAFF All the teachers
STIFF Hard to bend
STUFF Assorted things

STAMP Goes on an envelope
STOMP To walk like an angry giant
STUMP What's left of a felled tree

SWAM Crossed the pool
SWIM What fish do all day
SWUM

TACK A short, sharp nail
TICK Marks a right answer
TOCK A clock's second word
TUCK To fold in a sheet

TALL Like a giraffe
TELL What you do with a story
TILL Holds a shop's money
TOLL The fee to cross a bridge

TAN A souvenir of the sun
TEN All of your fingers
TIN Holds baked beans
TON A great weight
TUN

TAP Where the water comes out
TIP Left for the waiter
TOP Not the bottom

TRACK What a train runs on
TRICK Or treat!
TRUCK A lorry

WALL Humpty Dumpty's seat
WELL A deep hole for wishes
WILL Where there's one, there's a way

WAND Waved by a wizard
WEND
WIND Flies your kite

BABBLE Baby talk
BOBBLE Tops a woolly hat
BUBBLE Blown from soap

BAIT A worm on a hook
BEAT A drummer keeps it
BEET A purple root vegetable
BOAT Row, row, row it
BOOT Footwear for puddles
BOUT A boxing match

BALLET A dance on tiptoe
BALLOT A secret vote
BILLET
BULLET A very fast kind of train

BATTER Pancake mixture
BETTER More than good
BITTER The taste of black coffee
BUTTER Spread on toast

BEAR Paddington, for one
BEER Brewed from hops
BIER
BOAR A wild pig
BOOR

BEAST Beauty's other half
BOAST To show off
BOOST A helpful push

BRAID A plait
BREAD Comes in loaves
BREED Poodle or pug, for example
BROAD Wide
BROOD A family of chicks

CARE To look after
CORE The middle of an apple
CURE What makes you well again

CHAIR A seat with four legs
CHEER Hip hip hooray!
CHOIR A group of singers

COAL Fuel for a steam engine
COIL The shape of a spring
COOL A little cold, or very stylish

CREAK The sound of an old stair
CREEK A small stream
CROAK What a frog says
CROOK A thief, or a shepherd's stick

DAME A pantomime lady
DEMO A trial version
DIME Ten cents
DOME A round roof

DEAL To hand out the cards
DIAL The face of a gauge
DUAL
DUEL Swords at dawn

DEAR How a letter begins
DEER Has antlers
DOER
DOOR Knock before you open it
DOUR

DINE To eat in style
DINO
DONE Finished
DUNE A hill of sand

FAIL Not to pass
FEEL To sense by touch
FOAL A baby horse
FOIL Shiny kitchen wrap
FOOL April the first's victim
FOUL Makes the referee whistle
FUEL Keeps an engine going

FAIR Has dodgems and candyfloss
FEAR What a monster causes
FOUR Two plus two

FARE The price of a bus ride
FARO
FIRE What a dragon breathes
FORE A golfer's warning

FEAT A great achievement
FEET What shoes go on
FIAT
FOOT Twelve inches

FEED To give a meal to
FEUD A long quarrel
FOOD What's for lunch

FLAIR A natural talent
FLIER
FLOOR Opposite the ceiling
FLOUR A baker's white powder

GRAIN A speck of sand or rice
GREEN The colour of grass
GROAN The reply to a bad joke
GROIN

HAIR Rapunzel let it down
HEAR What ears do
HEIR Next in line to the throne
HOAR
HOUR Sixty minutes

HARE Lost to the tortoise
HERE Not there
HERO Saves the day
HIRE To rent

HEAD Where a hat goes
HEED
HOOD Little Red Riding wore one
HUED

JANGLE The sound of a bunch of keys
JINGLE What sleigh bells do
JUNGLE Tarzan's home

LAID What the hen did with an egg
LAUD
LEAD For walking the dog
LIED Told a fib
LOAD What a lorry carries
LOUD Not quiet

LAIN
LEAN What Pisa's tower does
LIEN
LION The king of the beasts
LOAN Money that's borrowed
LOIN
LOON

LANE A narrow country road
LINE Drawn with a ruler
LINO
LONE All by itself

LATTER The second of two
LETTER Comes in an envelope
LITTER Dropped rubbish

LAVA Flows from a volcano
LAVE
LIVE Broadcast as it happens
LOVE Nil, in tennis

LEVER Pull it to start a machine
LIVER An organ served with onions
LOVER

MAIN Most important
MEAN Unkind, or the average
MIEN
MOAN To grumble
MOON The cow jumped over it

MALE Like a stag or a bull
MILE 1,760 yards
MOLE Digs up the lawn
MULE Famously stubborn

MARE A mother horse
MERE
MIRE
MORE What Oliver asked for

MASTER An expert
MISTER Mr, in full
MUSTER To gather the troops

MATE A pal, or the end in chess
METE
MITE A very tiny creature
MOTE
MUTE Turns the sound off

MEAT What a butcher sells
MEET To get together
MOAT The water round a castle
MOOT

MEDAL Gold, silver or bronze
MODAL
MODEL A miniature copy

MEDDLE To interfere
MIDDLE The centre
MUDDLE A mix-up, like this one

PACKET What crisps come in
PICKET A pointed fence post
POCKET Where you keep your keys

PADDLE Moves a canoe
PEDDLE To sell from door to door
PIDDLE
PUDDLE Left behind by the rain

PAIL Jack and Jill's bucket
PEAL The ringing of bells
PEEL An orange's coat
POOL A place to swim lengths

PAIR Two of a kind
PEAR The partridge's tree
PEER To look closely
PIER A walkway over the sea
POOR Not rich
POUR To rain hard

PALE White as a sheet
PILE A heap
POLE North or South
POLO A game on horseback

PATTER The sound of tiny feet
POTTER Works with clay
PUTTER A club for crazy golf

RAID A surprise attack
READ What you do with a book
REED Grows by the river
ROAD What the chicken crossed
ROOD
RUED

RAIL Half of a train track
REAL Not pretend
REEL Winds in a fishing line
ROIL

RAVER
RIVER The Nile, for one
ROVER Drives about on Mars

REAM Five hundred sheets of paper
ROAM To wander
ROOM Has four walls and a door

REDO To have another go at
RIDE What you do on a bike
RODE Went on horseback
RUDE Not polite

RIOT An uproar
ROOT A plant's underground part
ROUT

RISE What the sun does at dawn
ROSE A flower with thorns
RUSE A cunning trick

SAIL Catches the wind at sea
SEAL Balances a ball on its nose
SOIL What plants grow in
SOUL Your inner self

SALE When the prices are cut
SILO A tower for grain
SOLE The bottom of a shoe
SOLO A piece for one player

SEAR
SEER A fortune teller
SOAR To fly high
SOUR Like a lemon

SEAT A place to sit
SOOT Black dust in a chimney
SUET
SUIT Hearts or spades

SEEP To leak slowly
SOAP Makes a lather
SOUP Lunch in a bowl

SPIEL
SPOIL To give away the ending
SPOOL Holds thread

STALE Like last week's bread
STELE
STILE Steps over a fence
STOLE Took without asking

STEAL What a burglar does
STEEL A strong metal
STOOL A seat with no back

TAIL What a dog wags
TEAL Greenish blue
TOIL Hard work
TOOL A hammer or a saw

TAME Not wild
TIME What a clock tells
TOME A big, heavy book

TEAR Rolls down a cheek
TIER A layer of a wedding cake
TOUR A guided trip

TINE
TONE The sound of a voice
TUNA A big fish in a small tin
TUNE A melody

TRAIT A side of your character
TREAT Trick or this
TROUT A speckled river fish

WANDER To stroll without a plan
WINDER
WONDER The ancient world had seven
