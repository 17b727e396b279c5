#!/bin/sh
# A pretend provider, whose machines are folders in $DEMO_CLOUD. A start takes 2 seconds, a warm
# build 1 and a cold one 3. A run's second machine fails to start, and the request whose id is
# "unlucky" loses its first machine.
set -eu
cloud=${DEMO_CLOUD:-tmp/cloud}
machine=$cloud/$2
mkdir -p "$cloud"

case $1 in
  start)
    mkdir "$machine"
    sleep 2
    case $2 in *-2) exit 1 ;; esac
    ;;
  build)
    id=$3 project=$4
    struck=$cloud/.struck-${2%-*}
    if [ "$id" = unlucky ] && [ ! -e "$struck" ]; then
      touch "$struck"
      rm -r "$machine"
    fi

    [ -d "$machine" ] || exit 75
    [ -e "$machine/$project" ] || sleep 2
    touch "$machine/$project"
    sleep 1
    ;;
  check) [ -d "$machine" ] || exit 75 ;;
  release) rm -rf "$machine" ;;
  *) exit 2 ;;
esac
