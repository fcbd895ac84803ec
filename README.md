# Hillside Door Directory

An HTTP service where mail carriers jointly map the doors along lanes and stairways.
