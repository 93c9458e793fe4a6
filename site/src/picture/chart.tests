import ../rules/founding

expect subtitle(founding.found(1)) == "64 lights, as seen on night 1"
