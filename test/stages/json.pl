# Writes each character that isn't ASCII as JSON's escape, or as a pair of them.
use open qw(:std :utf8);
sub units { my $n = ord shift; $n < 0x10000 ? $n : (0xd7c0 + ($n >> 10), 0xdc00 + $n % 1024) }
while (<STDIN>) { s/([^\0-\x7f])/join "", map { sprintf "\\u%04x", $_ } units $1/ge; print }
