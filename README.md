# Linked records with undo

An HTTP service for custom record types whose links block, cascade or clear on deletion.
