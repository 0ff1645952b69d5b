module rollout

go 1.22
