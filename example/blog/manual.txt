/{n}/{n}/{n}/*/  /journal/*/
/tag/*/          /journal/
/print/*.html    -
