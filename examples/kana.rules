# Romaji to hiragana.

;k -> "" switch kana  # This is above the heading, so it works in every mode.

mode kana

a -> あ
i -> い
u -> う
e -> え
o -> お
ka -> か
ki -> き
ku -> く
ke -> け
ko -> こ
sa -> さ
si -> し
su -> す
se -> せ
so -> そ
ta -> た
ti -> ち
tu -> つ
te -> て
to -> と
na -> な
ni -> に
nu -> ぬ
ne -> ね
no -> の
ha -> は
hi -> ひ
hu -> ふ
he -> へ
ho -> ほ
ma -> ま
mi -> み
mu -> む
me -> め
mo -> も
ya -> や
yu -> ゆ
yo -> よ
ra -> ら
ri -> り
ru -> る
re -> れ
ro -> ろ
wa -> わ
wo -> を
ga -> が
gi -> ぎ
gu -> ぐ
ge -> げ
go -> ご
za -> ざ
zi -> じ
zu -> ず
ze -> ぜ
zo -> ぞ
da -> だ
di -> ぢ
du -> づ
de -> で
do -> ど
ba -> ば
bi -> び
bu -> ぶ
be -> べ
bo -> ぼ
pa -> ぱ
pi -> ぴ
pu -> ぷ
pe -> ぺ
po -> ぽ

# Hepburn spellings.
shi -> し
chi -> ち
tsu -> つ
fu -> ふ
ji -> じ

# With a small ya, yu or yo.
kya -> きゃ
kyu -> きゅ
kyo -> きょ
sha -> しゃ
shu -> しゅ
sho -> しょ
cha -> ちゃ
chu -> ちゅ
cho -> ちょ
nya -> にゃ
nyu -> にゅ
nyo -> にょ
hya -> ひゃ
hyu -> ひゅ
hyo -> ひょ
mya -> みゃ
myu -> みゅ
myo -> みょ
rya -> りゃ
ryu -> りゅ
ryo -> りょ
gya -> ぎゃ
gyu -> ぎゅ
gyo -> ぎょ
ja -> じゃ
ju -> じゅ
jo -> じょ
bya -> びゃ
byu -> びゅ
byo -> びょ
pya -> ぴゃ
pyu -> ぴゅ
pyo -> ぴょ

# A lone n is ん, unless the next key makes a longer match.
n -> ん
nn -> ん
n' -> ん

# A doubled consonant is a small tsu, and its second key begins the next syllable.
bb -> っ keep b
cc -> っ keep c
dd -> っ keep d
ff -> っ keep f
gg -> っ keep g
hh -> っ keep h
jj -> っ keep j
kk -> っ keep k
mm -> っ keep m
pp -> っ keep p
rr -> っ keep r
ss -> っ keep s
tt -> っ keep t
ww -> っ keep w
yy -> っ keep y
zz -> っ keep z
tch -> っ keep ch

- -> ー
, -> 、
. -> 。
