tee-1 logo
tee-2 logo
tee-3 plain
tee-4 logo
