# Ayo Between Colleagues

A correspondence club for ayo, the Yoruba seed-sowing game, as an HTTP service.
