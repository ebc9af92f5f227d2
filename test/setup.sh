# The scripts here source this. Each starts in an empty folder, which this gives Ember's system.
cp "$(dirname "$0")/../examples/ember.json" .

# expect_text FILE TEXT
expect_text() {
  grep -qF -- "$2" "$1" || { echo "expected '$2' in $1, but got: $(head -c 2000 "$1")"; exit 1; }
}
