; Takes a timestamp a fixed time after each clock pulse.
; Port 0 is the pulse, 1 the receiver's status, 2 its signal strength, 3 the timer and 4 the host.

.scratch r5, r6, r7, z, c

wait:   in r0, 0
        tst r0
        jz wait
.start
        in r1, 1
        shr r1                  ; Is there a satellite fix?
        jnc holdover

        mov r2, 0               ; Add up 16 readings of the signal.
        mov r5, 16
sample: in r6, 2
        add r2, r6
        jnc next
        mov r2, 255             ; The sum stops at 255.
next:   djnz r5, sample
        jmp stamp

holdover:
        inc r3                  ; Count the seconds without a fix.
        jnz stamp
        inc r4
.end
stamp:  in r0, 3
        out 4, r0
        ret
