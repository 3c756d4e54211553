# Accents for European names. Type the accent, and then its letter.

;e -> "" switch european  # This is above the heading, so it works in every mode.

mode european

'a -> á
'e -> é
'i -> í
'o -> ó
'u -> ú
'E -> É

`a -> à
`e -> è
`o -> ò

^a -> â
^e -> ê
^o -> ô

~a -> ã
~n -> ñ
~o -> õ

# A word that begins with a quote has to be quoted.
"\"a" -> ä
"\"e" -> ë
"\"i" -> ï
"\"o" -> ö
"\"u" -> ü
"\"A" -> Ä
"\"O" -> Ö
"\"U" -> Ü

,c -> ç
/o -> ø
/O -> Ø
/l -> ł
/L -> Ł
*a -> å
*A -> Å
&s -> ß
