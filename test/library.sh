#!/bin/sh
# Adds the library to a new project, as a user would, and runs README.md's example there.
set -eu

library=$(cd "$(dirname "$0")/.." && pwd)
stet new caller tool empty
cd caller
stet add "$library" arbor/dose
sed -n '/^```stet$/,/^```$/p' "$library/README.md" | grep -v '^```' > src/main.tests
grep -q '^test ' src/main.tests
stet test
