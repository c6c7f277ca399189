# Milling Dry Run

A server that cuts a virtual block along a tool path, to find mistakes before a real cutter does.
