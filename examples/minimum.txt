minimum = 51  # from the fan's data sheet
cpu:   30=40 50=90 80=255
drive: 35=0  55=161
