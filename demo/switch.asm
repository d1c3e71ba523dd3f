; A four-port packet switch. Each packet needs three dependent lookups in a routing trie.
;
; The input, by address:
;   0          the next packet's address. Whoever has consumed it holds the lock on the packet list
;   1          how many forwarders are running
;   2          the address just past the last packet
;   3          the address of the trie's root
;   4 to 7     a count of packets for each port
;   8 onward   the trie's nodes, of 16 words each, and then the packets' 12-bit destinations
;
; It emits the four counts.

        load r10, [2]
        load r11, [3]
        load r1, [1]
start:  sub r1, r1, 1
        beq r1, r0, burst       ; The first thread becomes the last forwarder.
        spawn burst
        jump start

; Take 64 packets at a time. The lock is held for a whole memory latency, so taking them singly
; would leave most threads queued for it.
burst:  consume r1, [0]
        add r2, r1, 64
        produce r2, [0]
        bge r1, r10, leave

packet: load r3, [r1]
        shr r4, r3, 8           ; Look up four bits of the destination at each level.
        add r4, r4, r11
        load r5, [r4]
        shr r4, r3, 4
        and r4, r4, 15
        add r4, r4, r5
        load r5, [r4]
        and r4, r3, 15
        add r4, r4, r5
        load r5, [r4]           ; This is the port.
        shl r5, r5, 3           ; r6 counts this burst's packets, with a byte for each port.
        move r4, 1
        shl r4, r4, r5
        add r6, r6, r4
        add r1, r1, 1
        bge r1, r10, tally
        blt r1, r2, packet

tally:  move r7, 4
port:   and r4, r6, 255
        consume r5, [r7]
        add r5, r5, r4
        produce r5, [r7]
        add r7, r7, 1
        shr r6, r6, 8
        bne r6, r0, port
        jump burst

leave:  consume r1, [1]
        sub r1, r1, 1
        produce r1, [1]
        bne r1, r0, done        ; Only the last one to leave goes on to report.
        move r2, 4
report: load r3, [r1 + 4]
        emit r3
        add r1, r1, 1
        blt r1, r2, report
done:   halt
