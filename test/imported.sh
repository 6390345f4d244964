#!/bin/sh
# A program that adds the package has to run about as fast as the benchmark here. It gets other
# guards, and one that's tested on each lane once made it five times slower.
set -e
. test/importing.inc
. test/programs.inc

stet build bench/main.stet -o "$scratch/inside"
new_program bench <<END
$benchmark
END
stet build -o "$scratch/imported"

# Other scripts run beside this one, so it takes turns, and compares the least processor times.
python3 - "$scratch/inside" "$scratch/imported" <<'END'
import resource, subprocess, sys

def run(program):
    before = resource.getrusage(resource.RUSAGE_CHILDREN).ru_utime
    output = subprocess.run([program], check=True, capture_output=True).stdout
    return resource.getrusage(resource.RUSAGE_CHILDREN).ru_utime - before, output

inside, imported = map(min, zip(*[[run(program) for program in sys.argv[1:]] for _ in range(9)]))
print(f"{inside[0]:.3f} s here, and {imported[0]:.3f} s when imported")
if imported[1] != inside[1]:
    sys.exit("the imported package gave other totals")
if imported[0] > 1.75 * inside[0]:
    sys.exit("the imported package is too slow")
END
