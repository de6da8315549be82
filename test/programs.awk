# Writes each whole program that the given pages show to a file in `folder`.
/^```stet/ { code = ""; next }
/^```/ && code ~ /\nfn main\(/ { printf "%s", code > (folder "/shown_" ++count ".stet") }
{ code = /^```/ ? "" : code $0 "\n" }
