# Field sensor datagram broker
An MQTT-SN 1.2 broker over UDP.
