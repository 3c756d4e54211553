# Plain letters. The mode has no rules of its own, so keys type themselves.

;p -> "" switch plain  # These are above the heading, so they work in every mode.
;; -> ;                # So ;;p types ;p, and doesn't switch.

mode plain
