#!/bin/sh
# A pasted wall of denials still gets a fortune and an account.
set -e
. "$(dirname "$0")/long_answer"

answer_with 'actually I no'
answer_with "not married I'm single retired"
answer_with "no car, kids? just kidding,"
