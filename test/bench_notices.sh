#!/bin/sh
# Runs twenty million watched notes through a pool, which checks that each gives one notice.
set -e
mkdir -p tmp
stet build bench/notices.stet -o tmp/notices
tmp/notices
