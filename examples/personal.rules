# One typist's rules, to be laid over kana.rules.

mode kana

, -> ，  # This replaces the shared rule, which gives 、
tokyo -> 東京
tokyoto -> 東京都
