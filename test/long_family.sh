#!/bin/sh
# A pasted wall of people and pets still gets a fortune and an account.
set -e
. "$(dirname "$0")/long_answer"

answer_with "a mum and"
answer_with "sold my dog or wife: none,"
answer_with "my son Tom not-Tim"
