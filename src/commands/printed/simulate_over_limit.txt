Pass     Ropes  Gap mm  Ratio    Tex  CV %  Random CV %  Breaks %
1 frame      1      50      4  120.9   7.0          6.9    166.36

Yarn: 15.4 m of 120.9 tex, about 188 fibers across.
In 100 m: 0.0 thick and 0.0 thin places (over 30% off the mean).
Breakage: 166.36%, which is OVER the limit of 2%.

Thickness along the yarn: █ the middle half of each stretch, ░ its extremes
 thick
  +30% ┤······░·······························································
  +20% ┤    ░ ░ ░ ░             ░░ ░ ░░               ░░            ░   ░░
  +10% ┤░░▄░░░█▄█░▄░░░▄▄▄▄░░░░▄▄█░▄▄░▄▄▄░░░░▄▄░░░░░░▄░▄░ ░░▄░░  ░░░▄█▄░░██░░░
  mean ┤████▄█▀████████▀███▄█▄▀█▀██▀██▀█████████████▀██▄▄█████▄▄████▀█▄███████
  -10% ┤░░░▀▀▀░░ ▀█▀░▀░░░░▀█▀█░░ ░░░░░░░░░▀▀░░░▀▀▀░▀░░░█▀░░░░░▀▀▀░▀░ ▀▀▀░░░▀░▀
  -20% ┤          ░       ░  ░    ░     ░      ░░      ░░                    ░
  -30% ┤··········░···························································
  thin
        0.00 m                                                         15.42 m

Close-up around 1.42 m, the worst place
 thick
  +30% ┤···································▄··································
  +20% ┤                  ▄             ▄  █ ▄          █▄                ▄
  +10% ┤ ▄  ▄█▄     ██    █▄      ▄▄   ▄▀▄████  ▄   █▄▄ ██  █▀      ▄█    ▀▄
  mean ┤█▀██▀█▀▄─█▄█▀█▄──▄─█──▄▄───▀▄▄▄█─██─▀─█─█▄▄█▀█▀█──█▄█─█▄█▄█─█─██─▄─█▄█
  -10% ┤   ▀    ▀ ▀   ▀▀▀▀  ██ ███    █  ▀    ▀█ ▀   ▀        ▀▀ ▀▀▀  ▀▀██ ██▀
  -20% ┤                                                                ██
  -30% ┤································································▀·····
  thin
        0.37 m                                                          2.47 m

                                               Still    Short  Start-up
Fibers      Entered  + Breaks  = Delivered  + inside  + waste   + waste
1 frame      38,880    63,177       84,092       902   15,779     1,284
Whole line   38,880    63,177       84,092       902   15,779     1,284
