# Writes each character that isn't ASCII as HTML's decimal reference.
use open qw(:std :utf8);
while (<STDIN>) { s/([^\0-\x7f])/"&#" . ord($1) . ";"/ge; print }
