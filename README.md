# Shorthand over a thin link

A UDP broker that shortens repetitive bulletins with a separate phrase table for each subscriber.
