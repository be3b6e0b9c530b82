Pass     Ropes  Gap mm  Ratio    Tex  CV %  Random CV %  Breaks %
1 frame      1      90      4  124.8   6.6          7.0      0.00

Yarn: 15.2 m of 124.8 tex, about 194 fibers across.
In 100 m: 0.0 thick and 0.0 thin places (over 30% off the mean).
Breakage: 0.00%, which is within the limit of 2%.

Thickness along the yarn: █ the middle half of each stretch, ░ its extremes
 thick
  +30% ┤······································································
  +20% ┤              ░░        ░ ░          ░        ░    ░        ░░  ░
  +10% ┤░░░▄ ▄▄▄▄░░▄░░▄▄░░ ░░ █░█░▄▄░░█▄ ▄  ░█░ ░ ░░▄░█  ░░▄ ▄░░░ ░▄▄█  █▄░ ░
  mean ┤▄███▄▀█████████████▄▄▄▀███▀███▀▀▄█▄██▀█▄█▄██▀██▄░██▀▄▀▄█████▀█▄▄█▀███▄
  -10% ┤█░██▀ ░░░▀▀░░░  ░░▀▀▀▀ ░░▀░ ░ ░░▀░▀▀░░▀▀ ░░░ ░░▀█▀░░▀ ▀▀░░░▀ ▀▀▀░ ░░░▀
  -20% ┤  ░░                 ░                     ░          ░
  -30% ┤······································································
  thin
        0.00 m                                                         15.19 m

Close-up around 5.50 m
 thick
  +30% ┤······································································
  +20% ┤                           █                ▄
  +10% ┤  ▄       ▄▀▀█▄ ▄▄  █▄▄   █ █   ▄▄    ▄█   ▄▀██ ▄   ▀▄     ▄    ▄▄▄ ██
  mean ┤──██▄──▄▄▄▀───▀███▀▄▀▀█▄▄█───█▄▀▀▀▄▄─█▀─▀██▀───██▄▀▀──█▄▄▄▄▀▀▄█▀▀▀██▀─
  -10% ┤█▀  ▀▄▀▀▀▀         ▀   ▀      ▀   ▀██▀   ▀▀           ▀   ▀
  -20% ┤     ▀
  -30% ┤······································································
  thin
        4.45 m                                                          6.55 m

                                               Still    Short  Start-up
Fibers      Entered  + Breaks  = Delivered  + inside  + waste   + waste
1 frame      38,880         0       37,056       899        0       925
Whole line   38,880         0       37,056       899        0       925
