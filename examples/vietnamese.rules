# Lower-case Vietnamese, in the style of Telex. A tone's key comes right after its vowel.

;v -> "" switch vietnamese  # This is above the heading, so it works in every mode.

mode vietnamese

dd -> đ
DD -> Đ

# A marked vowel is kept as a key, so that it can still take a tone.
aa -> "" keep â
aw -> "" keep ă
ee -> "" keep ê
oo -> "" keep ô
ow -> "" keep ơ
uw -> "" keep ư
uow -> ư keep ơ

# Sắc.
as -> á
ăs -> ắ
âs -> ấ
es -> é
ês -> ế
is -> í
os -> ó
ôs -> ố
ơs -> ớ
us -> ú
ưs -> ứ
ys -> ý

# Huyền.
af -> à
ăf -> ằ
âf -> ầ
ef -> è
êf -> ề
if -> ì
of -> ò
ôf -> ồ
ơf -> ờ
uf -> ù
ưf -> ừ
yf -> ỳ

# Hỏi.
ar -> ả
ăr -> ẳ
âr -> ẩ
er -> ẻ
êr -> ể
ir -> ỉ
or -> ỏ
ôr -> ổ
ơr -> ở
ur -> ủ
ưr -> ử
yr -> ỷ

# Ngã.
ax -> ã
ăx -> ẵ
âx -> ẫ
ex -> ẽ
êx -> ễ
ix -> ĩ
ox -> õ
ôx -> ỗ
ơx -> ỡ
ux -> ũ
ưx -> ữ
yx -> ỹ

# Nặng.
aj -> ạ
ăj -> ặ
âj -> ậ
ej -> ẹ
êj -> ệ
ij -> ị
oj -> ọ
ôj -> ộ
ơj -> ợ
uj -> ụ
ưj -> ự
yj -> ỵ
