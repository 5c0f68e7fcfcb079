# Counts the points on the curves y^2 = x^3 + x + b over the field of p elements, for b = 1 to 8.
#
# The coordinator queues the curves in a pipe. A launcher founds a process group, starts three
# workers in it and exits. The workers write to one results file, through one shared position.

p = 10007
curves = 8

scratch = 0x1000
roots = 0x10000         # one byte for each residue: how many square roots it has
finished = 0x80000      # a shared page, with one byte for each curve

results = r8
report = r9
queue = r10
b = r11
x = r12
points = r13

        open results, "results.txt", write
        open report, "results.txt", read        # a second open, with a position of its own
        open r0, "progress", update
        map r0, finished, 4096, 0
        close r0

square: mul r0, x, x
        mod r0, r0, p
        loadb r1, roots + r0
        storeb roots + r0, r1 + 1
        add x, x, 1
        jlt x, p, square

        pipe queue, r2
offer:  add b, b, 1
        store scratch, b
        write r0, r2, scratch, 8
        jlt b, curves, offer
        close r2

        fork r0
        jeq r0, 0, launcher
        close queue
        wait r0, r1

        timer 0, 200000, 200000
watch:  await r0, 0
        set r1, 0
        set b, 1
tally:  loadb r0, finished + b
        add r1, r1, r0
        add b, b, 1
        jge curves, b, tally
        print 1, "{r1} of {curves} curves done\n"
        jlt r1, curves, watch

        read r0, report, scratch, 4096
        write r0, 1, scratch, r0
        exit 0

launcher:
        setpgid r0, 0
        close report
        set r1, 3
hire:   fork r0
        jeq r0, 0, worker
        sub r1, r1, 1
        jne r1, 0, hire
        exit 0

worker: read r0, queue, scratch, 8
        jeq r0, 0, done
        load b, scratch
        set points, 1                           # the point at infinity
        set x, 0
count:  mul r0, x, x
        mul r0, r0 + 1, x
        add r0, r0, b
        mod r0, r0, p
        loadb r0, roots + r0
        add points, points, r0
        add x, x, 1
        jlt x, p, count
        print results, "y^2 = x^3 + x + {b} has {points} points\n"
        storeb finished + b, 1
        jump worker
done:
