# Control Guides per Console

An HTTP service that publishes a ported game's control layouts together with its tutorial prompts, so that each instruction works on the controller it describes.
