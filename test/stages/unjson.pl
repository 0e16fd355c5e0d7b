# Undoes json.pl.
use open qw(:std :utf8);
while (<STDIN>) {
  s/\\u(d8..)\\u(d...)/chr((hex($1) - 0xd7c0) * 1024 + hex($2) % 1024)/ge;
  s/\\u(....)/chr hex $1/ge;
  print;
}
