# Notes That Pull Both Ways

An HTTP service that merges several reviewers' notes into each effects artist's list.
