#!/bin/sh
# Runs each of README.md's `sh` blocks, and compares what it prints with the `text` block after it.
set -e

top="$(dirname "$0")/.."
mkdir tmp
ln -s "$PROGRAM" tmp/main
cp -R "$top/examples" .

# The program is already built.
awk '
  /^```sh$/ { file = ++count ".command"; next }
  /^```text$/ { file = count ".shown"; next }
  /^```$/ { file = "" }
  file && $0 != "stet build" { print > file }
' "$top/README.md"

for command in *.command; do
  cat "$command"
  sh -e "$command" > printed

  # A line of ... stands for any lines up to the next one that's shown.
  awk '
    NR == FNR { shown[++size] = $0; next }
    shown[done + 1] == "..." { done += 1; is_skipping = 1 }
    done < size && $0 == shown[done + 1] { done += 1; is_skipping = 0; next }
    !is_skipping { is_wrong = 1; exit }
    END { if (is_wrong || done < size) { print "not printed: " shown[done + 1]; exit 1 } }
  ' "${command%.command}.shown" printed
done
