.scratch r7, z, c
wait:   in r0, 0                ; Wait for a pulse.
        tst r0
        jz wait
.start
        in r0, 0
        tst r0
        jz wait                 ; It was only noise.
        shr r0                  ; An odd reading needs scaling.
        jc scale
        inc r3
        jmp stamp
scale:  mul r2, 3
.end
stamp:  in r0, 3                ; Read the timer.
        out 4, r0
        ret
