#!/bin/sh
# Adds the package to a new project, as a user would. Stet proves it differently there, so this can
# fail when `stet prove` passes here.
set -eu

package=$(cd "$(dirname "$0")/.." && pwd)
work=$(mktemp -d)
trap 'rm -rf "$work"' EXIT

cd "$work"
stet new user package empty > /dev/null
cd user

# Runs a command, which has to succeed without printing anything that matches the pattern.
expect_no() {
  pattern=$1
  shift
  if ! "$@" > "$work/printed" 2>&1 || grep -qE "$pattern" "$work/printed"; then
    cat "$work/printed"
    exit 1
  fi
}

expect_no "NOT PROVED|NOT READY|could panic|of .panic." stet add "$package" charts/venn

cat > user.stet <<'STET'
pub module

import charts/venn { BadCaptionSize, Canvas, Captioned, Diagram, Extent, LayoutError, Sets, SetsError }

pub fn draw(audiences: [(Text, List<Text>)], canvas: Canvas) -> Diagram
    fails SetsError | LayoutError {
  venn.lay_out(Sets.from_items(audiences), canvas)
}

pub fn caption(sets: Sets, canvas: Canvas) -> Captioned fails LayoutError | BadCaptionSize {
  venn.lay_out_with_captions(sets, canvas, _ => Extent { width: 50.0, height: 16.0 })
}

pub fn draw_at(sets: Sets, canvas: Canvas, area_per_item: F64) -> Diagram fails LayoutError {
  venn.lay_out(sets, canvas, venn.Options { area_per_item })
}
STET

# A `proved require` on any pub function would make every user prove the package's claims again.
expect_no "^Proved" stet prove
