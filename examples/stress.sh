#!/bin/sh
# The outline of a stress program for --stress. It's given the node's name and the attempt's number.
trap 'exit 0' TERM
while :; do
  echo "$1 is alive, on attempt $2"
  sleep 1  # A round of real work goes here.
done
